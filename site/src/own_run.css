form { gap: 0.6rem; padding-top: 1rem; border-top: 1px dashed var(--ink) }
form .row { align-items: start; max-width: 22rem }
form .row > div { flex: 1 }
