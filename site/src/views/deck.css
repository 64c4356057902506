.deck {
  display: grid;
  grid-template-columns: repeat(5, minmax(0, 1fr)) 10.5rem;
  gap: 0.5rem;
}

article {
  display: flex;
  flex-direction: column;
  gap: 0.25rem;
  padding: 0.45rem;
  border: 1px solid var(--edge);
  border-radius: 12px;
  background: var(--panel);
}

.mystery.open {
  border-color: var(--thread);
  background: color-mix(in oklab, var(--thread) 12%, var(--panel));
}

header { display: flex; align-items: center; gap: 0.45rem; padding: 0.1rem 0.1rem 0.2rem; font-size: 1.2rem }
h2 { margin: 0; font: 700 1.05rem/1.1 var(--font-heading); letter-spacing: 0 }
h2::first-letter { text-transform: uppercase }
small { display: block; font-size: 0.72rem; font-weight: 400; line-height: 1.2; color: var(--faint) }
.resolved header { opacity: 0.65 }
.truth { margin: auto 0.4rem; font: italic 0.98rem/1.25 var(--font-heading); color: var(--thread) }

.choice {
  display: flex;
  flex: 1;
  flex-flow: column;
  align-items: center;
  justify-content: center;
  gap: 0.1rem 0.3rem;
  height: auto;
  min-height: 0;
  padding: 0.15rem 0.45rem;
  border: 1px solid transparent;
  background: var(--raised);
  color: var(--paper);
  white-space: normal;
}

.choice > * { pointer-events: none }
.hat small { text-wrap: balance }
.choice small span { white-space: nowrap }
.choice b { font-size: 0.88rem; font-weight: 600; line-height: 1.15 }
.choice:hover:enabled { border-color: var(--thread, var(--brass)); background: var(--edge) }
.open .choice:not(:hover) { background: color-mix(in oklab, var(--thread) 14%, var(--raised)) }
.open .choice { display: grid; flex: auto; grid-template-columns: 1fr auto; gap: 0; align-content: center; text-align: left }
.open .choice small { grid-column: 1 / -1 }
.open .choice .leaving { grid-area: 1 / 2 }
.choice.ready, .choice.ready:hover:enabled { background: var(--brass); color: var(--ink) }
.ready small { color: inherit }
.choice .leaving { padding: 0 0.4rem; border-radius: 1rem; background: #b3261e; color: #fff; font-weight: 700; white-space: nowrap }
.choice .afterward { color: var(--brass) }

/* Where six columns won't fit, each card is a row. */
@media (max-width: 77rem) {
  .deck { grid-template-columns: repeat(2, minmax(0, 1fr)); gap: 0.3rem }
  article { flex-direction: row; min-height: 4.8rem; padding: 0.25rem }
  header { flex: 0 0 34%; gap: 0.3rem; font-size: 0.95rem }
  h2 { font-size: 0.88rem }
  small { font-size: 0.66rem }
  .choice { padding-inline: 0.15rem }
  .open .choice { display: flex; flex: 1; gap: 0.1rem; text-align: center }
  .open .choice:last-child { flex: 1.6 }

  /* A toss may take a line of its own, so the number who'd go stays beside the verb. */
  .open .choice.tossing { display: grid; grid-template-columns: auto auto; justify-items: center }
  .truth { font-size: 0.88rem }
}

/* Three buttons need the whole width of a narrow card. */
@media (max-width: 52rem) {
  article { min-height: 4rem }
  .open { flex-wrap: wrap }
  .open header { flex-basis: 100% }
  .open header div { display: flex; flex-wrap: wrap; align-items: baseline; column-gap: 0.5rem }
  .open .choice:last-child { flex: 1.2 }
}

@media (max-width: 44rem) {
  .deck { grid-template-columns: minmax(0, 1fr) }
}
