.arrival { display: grid; grid-template-columns: minmax(0, 2fr) minmax(0, 3fr); gap: 1.5rem 4% }
.empty { max-width: none; place-content: center }

@media (max-width: 48rem) {
  .arrival { grid-template-columns: minmax(0, 1fr) }
}
