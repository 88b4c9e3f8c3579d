/* A manila folder, with the reader's name on its tab. */
section.folder { display: grid; gap: 0 }

.folder h2 {
  z-index: 1;
  justify-self: start;
  max-width: 85%;
  margin: 0 0 -2px;
  padding: 0.55rem 1.25rem 0.3rem;
  border: 2px solid var(--ink);
  border-bottom: 0;
  border-radius: 10px 18px 0 0;
  background: var(--manila);
  font-size: 1rem;
  overflow-wrap: anywhere;
}

.pocket {
  max-width: none;
  margin: 0;
  padding: 1.25rem;
  border: 2px solid var(--ink);
  border-radius: 0 10px 10px;
  background: var(--manila);
  box-shadow: 4px 4px 0 light-dark(var(--ink), #000);
}

ul.pocket { display: grid; grid-template-columns: repeat(auto-fill, minmax(8rem, 1fr)); gap: 1.25rem; list-style: none }
.pocket li { display: flex; flex-direction: column; margin: 0; overflow-wrap: anywhere }
.pocket b { margin-top: 0.6rem; line-height: 1.25 }
.pocket small { margin-bottom: 0.4rem; color: inherit; opacity: 0.8 }
.pocket .badge { align-self: start; margin-bottom: 0.4rem }
.pocket button { margin-top: auto }
.pocket .deadline { font-weight: 700; opacity: 1 }
.alert { max-width: none }
