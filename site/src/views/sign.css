.sign {
  display: inline-grid;
  flex: none;
  place-items: center;
  width: 1.45em;
  height: 1.45em;
  border-radius: 50%;
  background: var(--thread);
  color: var(--ink);
  vertical-align: middle;
}

.sign :global(svg) { width: 0.95em; height: 0.95em; stroke-width: 2.6 }

.star { display: inline-grid; flex: none; place-items: center; width: 1.45em; color: var(--paper) }
.star :global(svg) { width: 1.15em; height: 1.15em; fill: currentColor }
