.answers { display: grid; gap: 0.5rem; padding: 0 }
.answers li { display: flex; align-items: center; gap: 0.5rem; margin: 0 }
.version { padding-inline-start: 1rem; border-inline-start: 2px solid var(--border) }
.version > p { margin-block: 0 0.3rem }
