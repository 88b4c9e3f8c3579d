.runs {
  display: grid;
  grid-template-columns: repeat(auto-fill, minmax(min(26rem, 100%), 1fr));
  gap: 1.25rem;
  padding: 0;
  list-style: none;
}

li { display: grid; grid-template-columns: clamp(4rem, 8vw, 5.5rem) minmax(0, 1fr); gap: 1.1rem; align-items: start; margin: 0 }
.stack { gap: 0.65rem }
h3 { font-size: 1.05rem; font-weight: 800; overflow-wrap: anywhere }
h3 a { color: inherit }
