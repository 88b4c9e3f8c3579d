.panel { max-width: 40rem }

@media print {
  .buttons { display: none }
}
