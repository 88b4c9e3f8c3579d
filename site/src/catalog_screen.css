.rack {
  display: grid;
  grid-template-columns: repeat(auto-fill, minmax(9.5rem, 1fr));
  gap: 1.75rem 1.5rem;
  padding: 0;
  list-style: none;
}

li { display: grid; gap: 0.2rem; align-content: start; justify-items: start; overflow-wrap: anywhere }
li a { display: grid; gap: 0.6rem; width: 100%; color: inherit; line-height: 1.25; text-decoration: none }
li a :global(.cover) { transition: rotate 150ms, translate 150ms }
li a:hover :global(.cover) { rotate: -1.5deg; translate: 0 -4px }
