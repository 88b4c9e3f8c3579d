label { display: flex; flex: 1; gap: 0.9rem; align-items: center }
label input { margin: 0 }
label span { display: grid; overflow-wrap: anywhere }
label .badge { justify-self: start; white-space: normal }
