.waiting { padding: 0.15rem 0.55rem; border-radius: 1rem; background: var(--yellow); color: var(--black); font-weight: 700 }
.to-do { color: var(--primary-text); font-weight: 700 }
