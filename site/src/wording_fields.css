.wrong-answer { display: flex; align-items: end; gap: 0.5rem }
.wrong-answer > :global(div) { flex: 1 }
textarea { min-height: 6rem }
