.buttons { display: flex; flex-wrap: wrap; gap: 0.5rem }
.buttons button { height: 3.4rem; min-width: 3.4rem; border-radius: 1rem; touch-action: manipulation }
.buttons .honey { flex: 3; font-size: 1.4rem }
.pass { flex: 2; font: 700 1.4rem var(--font-heading) }
/* It has a row to itself, so that the buttons that are pressed in a hurry keep their size. */
.buttons .take-back { flex-basis: 100%; height: 2.5rem }

.options { display: flex; flex-wrap: wrap; gap: 0.4rem 0.5rem }
.options > button { flex: 1 }
.options small { width: 100%; text-align: center; font-size: 0.75rem }
.segmented { display: flex; flex-wrap: wrap; width: 100% }
.segmented button { flex: 1 1 auto; padding-inline: 0.25rem }
