@import "stet/look";

/* Red and yellow inks on newsprint. A view's own styles are beside it, in site/src. */
@palette { color: #d42a20; gray: warm }

:root {
  --radius: 6px;
  --font-heading: "Avenir Next", "Arial Black", "Helvetica Neue", Arial, sans-serif;
  --background: var(--card);  /* Tables take this color, and each is on a panel. */
  --ink: light-dark(#1d1916, #6f665e);
  --newsprint: light-dark(#fbf6ea, #171412);
  --manila: light-dark(#f3d9a0, #4a3a1c);
  --yellow: #ffd93b;
  --black: #1d1916;
  --halftone: radial-gradient(#0000001f 1px, #0000 1.4px) 0 0 / 6px 6px;
}

body { background: var(--newsprint) }
h1, h2 { font-weight: 800; letter-spacing: -0.02em }
h1 { font-size: clamp(1.6rem, 4vw, 2.2rem); overflow-wrap: anywhere }
h2 { font-size: 1.25rem }
main.flow > section { border-top: 0; padding-top: 0 }
.shell > header { border-bottom: 2px solid var(--ink); background: var(--card) }
.columns { --gap: 2rem }
td a { color: inherit }
.my-name { max-width: 10rem; overflow: hidden; text-overflow: ellipsis; white-space: nowrap }

@media (max-width: 62rem) {
  .my-name { display: none }
}

.logo {
  display: inline-block;
  padding: 0.05em 0.5em;
  border: 2px solid var(--black);
  background: var(--yellow);
  box-shadow: 3px 3px 0 #d42a20;
  color: var(--black);
  font: italic 900 1.1rem/1.4 var(--font-heading);
  text-transform: uppercase;
  white-space: nowrap;
  rotate: -2deg;
}

/* A box with an inked edge, like a panel of a comic. */
.panel {
  padding: clamp(1rem, 2.5vw, 1.25rem);
  border: 2px solid var(--ink);
  border-radius: var(--radius);
  background: var(--card);
  box-shadow: 4px 4px 0 light-dark(var(--ink), #000);
}

/* Short fields, side by side. */
.fields { display: grid; grid-auto-flow: column; grid-auto-columns: minmax(0, 14rem); gap: 1rem; align-items: start }

/* A few large numbers, each over its name. */
.figures { display: flex; gap: 2rem; margin: 0 }
.figures > div { display: flex; flex-direction: column-reverse; justify-content: start }
.figures dt { color: var(--muted-foreground); font-size: 0.8rem }
.figures dd { margin: 0; font: 800 1.9rem/1.1 var(--font-heading) }

/* A cover, a header and then the rest, which goes under both on a phone. */
.with-cover { display: grid; grid-template: auto 1fr / 14rem minmax(0, 1fr); gap: 1rem 2.5rem; align-items: start }
.with-cover > .cover { grid-row: span 2 }
.with-cover > header { display: flex; flex-wrap: wrap; gap: 0.75rem; align-items: center; justify-content: space-between }
.with-cover > .stack { gap: 1.5rem; overflow-wrap: anywhere }

@media (max-width: 48rem) {
  .with-cover { grid-template-columns: 5.5rem minmax(0, 1fr); column-gap: 1.25rem; align-items: center }
  .with-cover > .cover { grid-row: auto }
  .with-cover > .stack { grid-column: span 2 }
}

.sign-in { width: 100%; max-width: 24rem; margin-inline: auto }
.signed-out { visibility: hidden }
.sign-in-again { width: 26rem; border: 0; background: none; box-shadow: none }
.sign-in-again[open] { display: grid; gap: 1rem }
.sign-in-again > .row { order: -1 }
.sign-in-again::backdrop { background: var(--newsprint) }
fieldset[name=code] { display: contents }
