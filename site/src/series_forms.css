.cover-fields { display: grid; grid-template-columns: 1fr 6rem; gap: 1.25rem; align-items: center }
