.arrival { display: grid; grid-template-columns: minmax(0, 24rem) minmax(0, 1fr); gap: 1.5rem 3rem }
.empty { max-width: none; place-content: center }

@media (max-width: 48rem) {
  .arrival { grid-template-columns: minmax(0, 1fr) }
}
