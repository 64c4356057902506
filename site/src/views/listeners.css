small { font-size: 0.76rem; color: var(--faint) }
h2.group, h3 { margin: 0 0 0.3rem; font-size: 0.76rem; font-weight: 600; color: var(--faint) }

.people { margin: 0 -0.4rem 0.8rem; padding: 0; list-style: none }
.people li { margin: 0 }
.people button { display: flex; align-items: center; gap: 0.25rem; width: 100%; padding: 0.3rem 0.4rem; font-size: 0.88rem }
.people button:hover { background: var(--raised) }
.people .name { flex: 1; text-align: left }
.people small { min-width: 4.6rem; text-align: right }

.listener { display: grid; gap: 0.5rem }
header { display: flex; align-items: start }
header div { flex: 1 }
header h2 { margin: 0; font: 700 1.4rem/1.1 var(--font-heading); color: var(--brass) }
p { margin: 0 }
.summary { font-size: 0.82rem }

.attendance { display: grid; grid-template-columns: repeat(16, minmax(0, 1.2rem)); font-size: 0.7rem }
.attendance + .attendance { margin-top: -0.35rem }
.attendance > small { grid-column: span 3; font-size: inherit; white-space: nowrap }
.attendance > span { display: grid; place-items: center; opacity: 0.18 }
.attendance > .heard { opacity: 1 }

.gauges { display: grid; grid-template-columns: 1fr; gap: 0.3rem; margin: 0.2rem 0 0 }
.gauges div { display: grid; grid-template-columns: 5.2rem 1fr; align-items: center }
dt, dd { margin: 0; font-size: 0.82rem }
dd { display: grid; grid-template-columns: 1fr 3.8rem; align-items: center; text-align: right }
.bar { height: 0.5rem; overflow: hidden; border-radius: 1rem; background: var(--raised) }
.bar span { display: block; height: 100%; background: #b8f0c0; transition: width 0.4s }
.gauges div:nth-child(2) .bar span { background: #ffab98 }
.gauges div:nth-child(3) .bar span { background: #d9cfe6 }

h3 { margin: 0.4rem 0 0 }
.question { display: flex; align-items: start; gap: 0.5rem; font: 1rem/1.3 var(--font-heading) }

.story {
  display: grid;
  gap: 0.5rem;
  margin: 0;
  padding: 0.7rem 0.85rem 0.85rem;
  border: 0;
  border-radius: 8px;
  background: var(--paper);
  color: var(--ink);
}

.story small { color: #6b5646 }
.story p { font: 1.02rem/1.3 var(--font-heading) }
.story :global(.sign) { margin-right: 0.35rem; font-size: 0.8rem }
