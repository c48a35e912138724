.buttons { display: flex; flex-wrap: wrap; gap: 0.5rem }
.buttons button { height: 3.4rem; min-width: 3.4rem; border-radius: 1rem; touch-action: manipulation }
.buttons .honey { flex: 3; font-size: 1.4rem }
.pass { flex: 2; font: 700 1.4rem var(--font-heading) }
/* It has a row to itself, so that the buttons that are pressed in a hurry keep their size. */
.buttons .take-back { flex-basis: 100%; height: 2.5rem }

.options { display: grid; grid-template-columns: 1fr 1fr; gap: 0.4rem 0.5rem }
.options small { grid-column: span 2; text-align: center; font-size: 0.75rem }
.segmented { grid-column: span 2; display: flex }
.segmented button { flex: 1 1 auto }

/* On a phone, the buttons come straight after the picture. */
@media (max-width: 52rem) and (orientation: portrait) {
  .buttons { order: -2 }
}
