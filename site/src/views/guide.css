p, dl, ul { margin: 0 0 0.6rem; font-size: 0.82rem; line-height: 1.35 }
.lead { font: italic 1.05rem/1.25 var(--font-heading); color: var(--brass) }

dl { display: block }
dt, dd { display: inline; margin: 0; font-size: inherit }
dt { margin-right: 0.3em; font-weight: 700; color: var(--paper) }
dd, li { color: var(--faint) }
dd::after { content: ""; display: block; height: 0.35rem }

ul { display: grid; gap: 0.3rem; padding: 0.6rem 0 0; border-top: 1px solid var(--edge); list-style: none }
li { display: flex; align-items: center; gap: 0.55rem; margin: 0 }

.mark, .scarf { display: grid; flex: none; place-items: center; width: 1.45em; height: 1.45em }
.mark { border-radius: 50%; background: var(--paper); color: #c2372e; font-weight: 800 }
.mark.idle { color: #8a7a96; padding-bottom: 0.45em; line-height: 1 }
.mark :global(svg) { width: 0.9em; height: 0.9em; color: var(--ink) }
.scarf { background: #ff8fa8; clip-path: polygon(0 10%, 100% 10%, 100% 100%, 62% 100%, 62% 48%, 0 48%) }

.serial { margin-bottom: 0.6rem; padding: 0.5rem 0.6rem 0; overflow: hidden; border-radius: 8px; background: var(--raised); color: var(--faint) }
.serial b { color: var(--paper) }
.serial :global(.star) { vertical-align: -0.15em }
