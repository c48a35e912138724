/* It hangs from the top, so that a longer verdict moves no crossing from under a finger. */
.plan { width: min(34rem, 100vw - 0.5rem); max-width: none; max-height: calc(100dvh - 1rem); margin: 0.5rem auto auto; padding: 0.9rem 1.25rem }
.plan > * { margin: 0 0 0.5rem }
h2 { font: italic 700 1.6rem var(--font-heading); outline: none }
.hint { font-size: 0.85rem }

table { display: table; width: 100%; table-layout: fixed; border-collapse: collapse }
th, td { height: auto; padding: 0; border: 0; text-align: center; vertical-align: middle; font-variant-numeric: tabular-nums }
thead th, tfoot th { padding-block: 0.2rem; color: inherit; font-size: 0.75rem; font-weight: 400; white-space: nowrap }
.who { width: 4rem; padding-inline-start: 0.3rem; text-align: start }
.wait { width: 4.8rem; padding-inline-end: 0.3rem; text-align: end }
tbody .who { color: inherit; font: italic 1rem/1.15 var(--font-heading) }
tbody .wait { line-height: 1.15 }
small { display: block; color: inherit; font: 0.7rem var(--font-sans); white-space: nowrap }
tbody tr, tbody tr:hover { background: none }
tbody tr.marked { background: #f7d3c4 }
.marked .wait { color: #8f2214; font-weight: 700 }

/* The aphid's thread runs across, and the lap's runs down. */
.crossing {
  display: grid;
  place-items: center;
  width: 100%;
  height: 2.4rem;
  border-radius: 0;
  background: linear-gradient(#b9a67c 0 0) center / 3px 100% no-repeat, linear-gradient(var(--dye) 0 0) center / 100% 6px no-repeat;
  outline-offset: -2px;
  touch-action: manipulation;
}
.crossing::before { content: ""; width: 1rem; height: 1rem; border-radius: 2px; rotate: 45deg }
.crossing[aria-pressed="true"]::before { border: 2px solid var(--ink); background: var(--honey) }
@media (hover: hover) {
  .crossing[aria-pressed="false"]:hover::before { border: 2px dotted var(--ink) }
}

.lap-buttons { display: grid; grid-template-columns: 1fr 3.5rem 1fr; align-items: center; text-align: center }
.verdict { padding: 0.6rem 0.9rem; border-radius: 0.8rem; background: #f7d3c4 }
.verdict.holds { background: #ffe39a }
.plan > footer { display: flex; flex-wrap: nowrap; align-items: center; margin: 0 }
footer small { flex: 1; white-space: normal }
footer .honey { padding: 0 1rem }

@media (max-width: 40rem) {
  .plan { padding-inline: 0.4rem }
}

@media (max-width: 24rem) {
  /* Six laps leave no room for "Lap 6" on one line. It always takes two, so adding a lap moves no row. */
  thead span { display: inline-block; width: min-content; line-height: 1.15; vertical-align: bottom; white-space: normal }
  .lap-buttons button { padding-inline: 0.4rem; font-size: 0.875rem }
}
