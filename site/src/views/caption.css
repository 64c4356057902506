.caption {
  display: grid;
  align-content: center;
  gap: 0.25rem;
  min-height: 6.4rem;
  padding: 0.5rem 1.5rem;
  border-radius: 0 0 12px 12px;
  background: var(--paper);
  color: var(--ink);
  text-align: center;
}

p { margin: 0; text-wrap: balance }
.spoken { font: clamp(1.02rem, 1.6vw, 1.25rem)/1.3 var(--font-heading); animation: appear 0.5s }
.outcome { font-size: 0.82rem; color: #6b5646 }

@keyframes appear { from { opacity: 0 } }

@media (max-width: 52rem) {
  .caption { min-height: 8.2rem; padding-inline: 0.7rem }
  .outcome { font-size: 0.75rem }
}
