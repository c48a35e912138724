text { fill: var(--ink); text-anchor: middle; font-family: var(--font-heading) }
.heading { font-size: 52px; font-style: italic; font-weight: 700 }
.detail { font-size: 24px }
.prompt { fill: #8a5600; font-size: 26px; font-weight: 700 }
.overlong .detail { fill: var(--alarm); font-weight: 700 }

.token { fill: none; stroke: #a89a7c; stroke-width: 2.5; transition: fill 0.2s }
.token.stop { fill: var(--honey); stroke: var(--honey-dark) }
.token.wade { fill: #9b6a2c; stroke: #5f3d12 }
.token.excess { fill: var(--alarm); stroke: var(--alarm) }
