.is-ready { --tone: var(--success-mark) }
.is-waiting { --tone: #f0a81c }
.is-lacking { --tone: var(--destructive) }

.strip { display: flex; gap: 3px; overflow: hidden; border-radius: 1rem }
.strip span { flex: 1; height: 0.75rem; background: var(--tone) }

.route { margin: 0; padding: 0; list-style: none }
.route > li { position: relative; display: grid; grid-template-columns: 2.25rem minmax(0, 1fr); gap: 1rem; padding-bottom: 1.75rem }
.route .row { align-items: start }

/* A dotted footpath leads to the next post. */
.route > li:not(:last-child)::before {
  content: "";
  position: absolute;
  inset-block: 2.6rem 0.35rem;
  inset-inline-start: calc(1.125rem - 2px);
  border-inline-start: 4px dotted var(--input);
  opacity: 0.6;
}

.marker { display: grid; place-items: center; height: 2.25rem; border: 3px solid var(--tone); border-radius: 50%; font-weight: 700 }
.is-ready .marker { background: var(--tone); color: var(--background) }
.marker :global(svg) { width: 1.2rem; height: 1.2rem; stroke-width: 3 }

.crew { display: grid; gap: 0.5rem; margin-top: 0.6rem; padding: 0.65rem 0.85rem; border-radius: var(--radius); background: var(--muted) }
.staffing { display: flex; align-items: center; justify-content: space-between; gap: 0.5rem }
.briefed-count { color: var(--muted-foreground); font-size: 0.875rem }
.crew :global(.tally) { width: 35% }
.crew :global(.badge) { justify-self: start; margin-block-start: -0.5rem; margin-inline-start: 2.85rem }
