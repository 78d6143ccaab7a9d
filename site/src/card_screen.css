.pocket-card { max-width: 40rem; margin-inline: auto; padding: 1rem 1rem 2rem; font-size: 1rem }
.pocket-card > * { margin-top: 1rem }
header > *, article > *, .reminder > * { margin: 0 }
.to-confirm { padding: 0.6rem 0.8rem; border: 2px solid; font-weight: 700 }
.holder { font-size: 1.15rem; font-weight: 600 }
.as-of { margin-top: 0.6rem; font-size: 0.875rem }
article { padding-top: 1rem; border-top: 1px solid }
article > * + * { margin-top: 0.4rem }
.reminder { padding-inline-start: 0.75rem; border-inline-start: 3px solid }

/* style.css makes the paper white. */
@media print {
  .pocket-card { max-width: none; padding: 0; color: #000; font-size: 11pt }
  .pocket-card :global(.back) { display: none }
  article { break-inside: avoid }
}
