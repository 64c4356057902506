.ending {
  grid-area: deck;
  display: flex;
  flex-wrap: wrap;
  align-items: center;
  gap: 0.8rem 1.5rem;
  min-height: 10.4rem;
  padding: 0.7rem 1.2rem;
  border-radius: 12px;
  background: var(--panel);
}

.verdict { display: grid; flex: 1 1 22rem; gap: 0.25rem }
h2 { margin: 0; font: 700 1.6rem/1.1 var(--font-heading); color: var(--brass) }
p { margin: 0; font-size: 0.86rem; color: var(--faint) }
.invitation { color: var(--paper) }
