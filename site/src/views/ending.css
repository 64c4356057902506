.ending {
  display: flex;
  flex-wrap: wrap;
  align-items: center;
  gap: 0.8rem 1.5rem;
  padding: 0.7rem 1.2rem;
  border-radius: 12px;
  background: var(--panel);
}

.verdict { display: grid; flex: 1 1 22rem; gap: 0.25rem }
h2 { margin: 0; font: 700 1.6rem/1.1 var(--font-heading); color: var(--brass) }
p { margin: 0; font-size: 0.86rem; color: var(--faint) }

.again { display: grid; flex: 1.3 1 30rem; grid-template-columns: repeat(3, minmax(0, 1fr)); gap: 0.45rem }
h3 { grid-column: 1 / -1; margin: 0; font-size: 0.78rem; font-weight: 600; color: var(--faint) }

.book {
  display: grid;
  align-content: center;
  justify-content: normal;
  gap: 0.2rem;
  height: auto;
  min-height: 4.4rem;
  padding: 0.4rem 0.6rem;
  border: 1px solid var(--edge);
  background: var(--raised);
  white-space: normal;
}

.book:hover { border-color: var(--brass) }
.book b { font: italic 700 1.05rem/1.1 var(--font-heading) }
.book small { font-size: 0.72rem; font-weight: 400; color: var(--faint) }
footer { display: flex; flex-wrap: wrap; grid-column: 1 / -1; align-items: center; gap: 0.45rem }
.records { display: flex; flex-wrap: wrap; justify-content: end; gap: 0 1rem; margin-left: auto }

.hats { margin: 0; padding: 0; list-style: none; font-size: 0.9rem }
.hats li { margin: 0 }
.tomorrow, .tomorrow:hover { grid-column: 1 / -1; background: var(--brass); color: var(--ink) }
.tomorrow b { font-size: 1.3rem }
.tomorrow small { color: inherit; font-size: 0.82rem }
