/* A button keeps to one line, which a post's name may not fit. */
.heading > :global(button) {
  max-width: 100%;
  height: auto;
  padding-block: 0.25rem;
  text-align: start;
  white-space: normal;
}
