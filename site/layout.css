/* Where the header, the garden and the panel go, in each shape of window. */

main > header { display: flex; flex-wrap: wrap; align-items: center; gap: 0.25rem 1.5rem; padding: 0.7rem 1.5rem }
h1 { margin: 0; font: italic 700 1.6rem var(--font-heading) }

/* In a roomy window, the garden and the panel are side by side, in the middle. */
.daytime {
  display: grid;
  grid-template-columns: minmax(0, calc(100dvh - 5.5rem)) minmax(21rem, 27rem);
  gap: 1rem 3rem;
  justify-content: center;
  align-items: center;
  padding: 0.5rem 1.5rem 1rem;
}
.stage { position: sticky; top: 0; align-self: start }
.panel { display: grid; grid-template-columns: minmax(0, 1fr); gap: 0.7rem }

/* Upright: the panel is under the garden, and begins with the buttons and the advice. */
@media (orientation: portrait) and (max-width: 52rem) {
  .daytime { grid-template-columns: minmax(0, 38rem); gap: 0.5rem; padding: 0 0.5rem 2rem }
  .stage { position: static }
  .panel { padding: 0 0.5rem }
  .panel > .buttons { order: -2 }
  .panel > .advice { order: -1 }
}

/* Upright and narrow: the plants have a row to themselves. */
@media (orientation: portrait) and (max-width: 40rem) {
  main > header { gap: 0; padding: 0.4rem 1rem }
  main > header > [role="tablist"] { order: 1; width: 100%; justify-content: space-between }
}

/* Sideways: any wide window up to 832 pixels across or 480 high, be it a phone's or not. The header
   keeps to one low row, and the garden takes what it can. The panel has the rest, and begins with
   the buttons and the advice. */
@media (orientation: landscape) and ((max-width: 52rem) or (max-height: 30rem)) {
  main > header { flex-wrap: nowrap; gap: 0.75rem; height: 3rem; padding: 0 0.75rem }
  h1 { flex: 1; min-width: 5.5rem; max-width: max-content; font-size: 1.1rem; line-height: 1 }
  .daytime {
    grid-template-columns: min(100dvh - 3.25rem, 100% - 14.5rem) minmax(0, 27rem);
    gap: 0.5rem;
    align-items: start;
    padding: 0 0.75rem 0 0.25rem;
  }
  .panel { padding-block: 0.5rem 1rem }
  .panel > .buttons { order: -2 }
  .panel > .advice { order: -1 }
}
