.cloth { display: block; width: 100%; max-height: max(15rem, 100dvh - 25rem); overflow: visible }
path { fill: none; stroke-linecap: round }
text { fill: var(--paper); font: 19px var(--font-heading); dominant-baseline: middle }
.name { font-style: italic; font-size: 22px; text-anchor: end }
.lap, .filling-time { opacity: 0.8 }

.twig { stroke: #7d5a38; stroke-width: 9 }
.backing { fill: #a8946b }
.upright { stroke: #dccba2 }
.upright.stop { stroke: var(--honey) }
.upright.lap-start { stroke: #6e4424 }
.undyed { stroke: color-mix(in srgb, var(--dye) 13%, #f6ecd2) }
.dyed { stroke: var(--dye) }
.shuttle { stroke: #fff; opacity: 0.7 }
.sheen { stroke: #ffffff40 }
.knot path { fill: var(--honey); stroke: var(--ink); stroke-width: 2.2; stroke-linejoin: round }
.knot circle { fill: var(--ink) }

.band { animation: weave 1.6s ease-out }
@keyframes weave { from { clip-path: inset(0 100% 0 0) } to { clip-path: inset(0) } }

@media (max-width: 40rem) {
  .cloth { max-height: none }
  text, .name { font-size: 32px }
  .knot > * { scale: 1.5 }
}
