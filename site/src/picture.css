.picture { display: block; width: 100%; overflow: visible; user-select: none; cursor: pointer }
text { text-anchor: middle }

.ant-turn { transition: rotate 0.14s, translate 0.14s }
.stroking .ant-turn { rotate: -72deg; translate: 0 8px }

.halo { fill: #fffdf4; stroke: color-mix(in srgb, var(--dye) 20%, white); stroke-width: 7; transition: fill 0.1s }
.within-reach .halo { fill: #ffe9a3 }
.gauge { fill: none; stroke: var(--dye); stroke-width: 7 }

.tag { fill: var(--ink) }
.tag rect { fill: #fffdf4; stroke: var(--dye); stroke-width: 2; transition: fill 0.2s }
.is-due .tag rect { fill: var(--honey); stroke-width: 4 }
.is-late .tag { fill: white }
.is-late .tag rect { fill: var(--alarm); stroke: var(--alarm) }
.name { font: italic 17px var(--font-heading) }
.beats-left { font-size: 25px; font-weight: 700; font-variant-numeric: tabular-nums }

.puddle { fill: #eda31fd9; stroke: var(--honey-dark); stroke-width: 1.5 }
.gloss { fill: none; stroke: #fff6d2; stroke-width: 3; stroke-linecap: round }

.knot path { fill: var(--honey); stroke: var(--ink); stroke-width: 3; stroke-linejoin: round }
.knot circle { fill: var(--ink) }

.welcome { fill: none; stroke: var(--honey-dark); stroke-width: 4; animation: welcome 1.4s ease-out infinite }
@keyframes welcome { from { scale: 0.85 } to { scale: 1.4; opacity: 0 } }
