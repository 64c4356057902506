aside {
  grid-area: aside;
  display: flex;
  flex-direction: column;
  min-height: 0;
  padding-top: 0.2rem;
  border-radius: 12px;
  outline: none;
  background: var(--panel);
}

aside :global([role=tablist]) { flex: none; justify-content: space-around; margin: 0 }
.pane { flex: 1; margin: 0; padding: 0.75rem 0.9rem; overflow-y: auto; scrollbar-width: thin }

h2 { margin: 0; font: italic 700 1.2rem/1.2 var(--font-heading); color: var(--brass) }
h3 { margin: 0.8rem 0 0.4rem; border-bottom: 1px solid var(--edge); font-size: 0.8rem; color: var(--brass) }
p { margin: 0; font: 0.98rem/1.3 var(--font-heading) }
.prologue { margin: 0.4rem 0 0.7rem }
.transcript { display: grid; gap: 0.6rem; margin: 0; padding: 0; list-style: none }
.transcript li { display: grid; grid-template-columns: 1.8rem 1fr; align-items: start; margin: 0 }
.transcript p { grid-column: 2 }
