/* Its height doesn't depend on its buttons, so nothing moves when one of them goes. */
.billing { display: flex; align-items: center; gap: 0.5rem; min-height: 2rem }
p { margin: 0 0.3rem 0 0; font-size: 0.8rem; line-height: 1.1; color: var(--faint); overflow-wrap: anywhere }
b { font: 700 1.15rem/1 var(--font-heading); color: var(--paper) }

@media (max-width: 70rem) {
  .billing { order: 1; width: 100%; min-height: 2.4rem }
  p { flex: 1 }
}

@media (max-width: 24rem) {
  .billing { gap: 0.25rem }
  .billing :global(button) { padding-inline: 0.4rem }
}
