.strip, .legend { display: flex; flex-wrap: wrap; gap: 0.3rem; margin: 0; padding: 0; list-style: none }

.tile {
  display: grid;
  place-items: center;
  min-width: 1.9rem;
  height: 2.5rem;
  margin: 0;
  padding: 0 0.3rem;
  border: 2px solid transparent;
  border-radius: 3px;
  font-size: 0.85rem;
  font-weight: 700;
  print-color-adjust: exact;
}

.picked_up { background: light-dark(#3b3631, #cfc6bb); color: light-dark(#fff, var(--black)) }
.found { background: light-dark(#ddd6cb, #4a443e) }
.waiting { border-color: var(--black); background: var(--yellow); color: var(--black) }
.passed_on { border: 1px solid var(--muted-foreground); background: repeating-linear-gradient(135deg, light-dark(#d5cec3, #4a443e) 0 2px, #0000 2px 5px); font-weight: 400 }
.missing { border: 2px dashed var(--primary-text); background: light-dark(#fff0ed, #3a1713); color: var(--primary-text) }
.to_come { border: 1px dotted var(--muted-foreground); color: var(--muted-foreground); font-weight: 400 }
.gaps { color: var(--primary-text); font-weight: 600 }

.legend { gap: 0.4rem 1rem; color: var(--muted-foreground); font-size: 0.8rem }
.legend li { display: flex; gap: 0.35rem; align-items: center; margin: 0 }
.legend .tile { min-width: 0.85rem; height: 1.1rem; padding: 0 }
