.tabard { display: grid; gap: 0.4rem; padding: 1.5rem 1.5rem 1rem; border-radius: 1rem }
.tabard > * { margin: 0 }
.tabard h1 { font-size: clamp(1.75rem, 7vw, 2.5rem); font-weight: 800; line-height: 1.1 }

/* The vest's reflective band. */
.tabard::after {
  content: "";
  height: 1.1rem;
  margin: 0.75rem -1.5rem 0;
  background: linear-gradient(100deg, #b4bcc6, #f6f8fa 40%, #c3cad3 70%, #e9edf1);
}
.landmark { display: flex; align-items: center; gap: 0.4rem }

.facts { margin: 0; padding: 0; list-style: none }
.facts li { display: grid; gap: 0.3rem; padding-block: 1rem; border-top: 1px solid var(--border) }
