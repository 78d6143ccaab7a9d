.summary {
  margin-bottom: 2rem;
  padding: clamp(1.25rem, 3vw, 2rem);
  border-radius: 1.25rem;
  background: var(--navy);
  color: var(--foreground);
  --muted-foreground: #c3cde0;
}
.summary h1 { color: var(--hi-vis); font-size: clamp(1.75rem, 4vw, 2.5rem) }
.stats { display: grid; grid-template-columns: repeat(3, auto); align-items: end; gap: 1rem }
.stats > div { padding: 0; border: 0 }

/* Paper gets no background, so the pale text would vanish. */
@media print {
  .summary { padding: 0; background: none }
  .summary :is(h1, p, dt, dd) { color: black }
}
