.folders { display: grid; grid-template-columns: repeat(auto-fill, minmax(13rem, 1fr)); gap: 0.6rem; padding: 0; list-style: none }

.folders li {
  display: grid;
  grid-template-columns: auto minmax(0, 1fr);
  gap: 0.6rem;
  align-items: center;
  margin: 0;
  padding: 0.7rem 0.9rem;
  border: 1px solid var(--ink);
  border-radius: var(--radius);
  background: var(--manila);
}

.figures { padding-bottom: 1rem; border-bottom: 1px dashed var(--ink) }
.releases small { white-space: normal }
.alert { max-width: none }

@media print {
  .buttons { display: none }
}
