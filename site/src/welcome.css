.welcome {
  display: grid;
  grid-template-columns: repeat(auto-fit, minmax(min(20rem, 100%), 26rem));
  gap: 2rem 5rem;
  place-content: center;
  align-items: center;
  min-height: 100dvh;
  padding: 2rem 1.5rem;
}

.fan { display: grid; grid-template-columns: repeat(3, 1fr); margin: 0 1rem 1.5rem }
.fan > :first-child { rotate: -8deg; translate: 0 0.8rem }
.fan > :last-child { rotate: 8deg; translate: 0 0.8rem }
.logo { font-size: 2.4rem }
h1, p { text-align: center }
p { font-size: 1.1rem }
