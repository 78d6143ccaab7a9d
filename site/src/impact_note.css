.impact { display: grid; gap: 0.5rem; padding: 1.25rem; border-radius: 1rem; background: var(--muted) }
.impact > :not(h2) { grid-area: 2 / 1; display: grid; gap: inherit }
h2, p { margin: 0 }
.is-behind { visibility: hidden }
