.impact { display: grid; gap: 0.5rem; padding: 1.25rem; border-radius: 1rem; background: var(--muted) }
.impact > * { margin: 0 }
