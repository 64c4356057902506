/* A name wraps before it would push a column out of view. */
.takings :global(td.wrap) { min-width: 0 }
.takings :global(th button) { margin-inline: 0; padding-inline: 0 }

/* Four columns fit a small phone once each heading's arrows are under its word. */
@media (max-width: 26rem) {
  .takings { padding-inline: 1rem }
  .takings :global(th button) { flex-direction: column; align-items: start; gap: 0; height: auto }
  .takings :global(th.numeric button) { align-items: end }
  .takings :global(:is(th, td)) { padding-inline: 0.25rem }
}
