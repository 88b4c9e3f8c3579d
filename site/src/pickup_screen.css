.line { display: flex; flex: 1; gap: 0.9rem; align-items: center }
.line input { margin: 0 }
.thumbnail { flex: 0 0 2.4rem }
.words { display: grid; overflow-wrap: anywhere }
.panels { gap: 1.5rem }
.words .deadline { color: var(--primary-text); white-space: normal }
.words .badge { justify-self: start; white-space: normal }
