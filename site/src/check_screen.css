.changes { display: grid; gap: 0.4rem; padding: 1rem; border-radius: var(--radius); background: var(--muted) }
.changes > * { margin: 0 }

fieldset { display: grid; gap: 0.6rem; padding: 0; border: 0 }
legend { margin-bottom: 1rem; padding: 0; font-size: 1.25rem; font-weight: 600 }

/* These are large enough for a cold thumb. */
.choice {
  width: 100%;
  padding: 1rem;
  border: 1px solid var(--border);
  border-radius: var(--radius);
  background: var(--card);
  font-size: 1.05rem;
  cursor: pointer;
}
.choice:has(:checked) { border-color: var(--primary); box-shadow: 0 0 0 1px var(--primary); background: var(--accent) }
