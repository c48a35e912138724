.loom { display: block; width: 100%; overflow: visible }
text { fill: var(--ink); font-size: 14px; font-variant-numeric: tabular-nums }
.caption { font-size: 12px; opacity: 0.75 }
.figure { text-anchor: end }
.name { font: italic 16px var(--font-heading) }

.warp { stroke: var(--dye); stroke-width: 7; stroke-linecap: round; opacity: 0.8 }
.weft text { text-anchor: middle }
.weft-thread { stroke: #b9a67c; stroke-width: 3; stroke-linecap: round }
.unfinished .weft-thread { stroke-dasharray: 2 6 }
.stop { fill: var(--honey); stroke: var(--ink); stroke-width: 1.6; stroke-linejoin: round }
.spill { stroke: var(--alarm); stroke-width: 4; stroke-linecap: round; filter: drop-shadow(0 0 1.5px white) }
