.tally { display: flex; align-items: center; gap: 0.6rem; min-width: 8rem; font-size: 0.875rem }
progress { flex: 1; width: 0 }
.tally span { min-width: 3.4rem; color: var(--muted-foreground); text-align: end; white-space: nowrap }
.is-done progress::-webkit-progress-value { background: var(--success-mark) }
.is-done progress::-moz-progress-bar { background: var(--success-mark) }
.is-done span { color: var(--success); font-weight: 600 }
