.notice { border: 0; background: var(--warning-soft) }
h2 { display: flex; align-items: center; gap: 0.6rem }
h2 :global(svg) { flex: none; color: var(--warning) }
dl { display: grid; grid-template-columns: auto minmax(0, 1fr); align-items: baseline; gap: 0.3rem 1rem }
dd { margin: 0 }
