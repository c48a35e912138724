/* Each of these is invisible except while its animation runs. */
circle, text, path { opacity: 0; pointer-events: none }
circle { fill: var(--honey); stroke: var(--honey-dark); stroke-width: 1.3 }

.sipped { animation: sip 0.3s ease-in }
.flicked { animation: flick 0.5s linear }
.gain { fill: #8a5600; font: 700 32px var(--font-heading); text-anchor: middle; animation: rise 0.9s ease-out }
.rain { stroke: #5b93c4; stroke-width: 3; stroke-linecap: round; animation: fall 0.55s linear }

@keyframes sip {
  from { opacity: 1 }
  to { opacity: 1; translate: 0 30px }
}
@keyframes flick {
  from { opacity: 1 }
  30% { translate: -40px -26px }
  60% { translate: -78px -6px }
  to { opacity: 1; translate: -114px 66px }
}
@keyframes rise {
  from, 60% { opacity: 1 }
  to { translate: 0 -18px }
}
@keyframes fall {
  from, 70% { opacity: 0.8 }
  to { translate: -60px 360px }
}
