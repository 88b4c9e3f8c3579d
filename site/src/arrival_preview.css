.preview { display: grid; grid-template-columns: clamp(4rem, 11vw, 9rem) minmax(0, 1fr); gap: 1.25rem; align-items: start }
.stack { gap: 0.6rem; overflow-wrap: anywhere }
.list { max-height: 17rem; overflow-y: auto }
.list li { min-height: 0; padding-block: 0.4rem }
