path { fill: none; stroke-linecap: round; stroke-linejoin: round }
.ant-limbs { stroke: #3a1c10; stroke-width: 2.8 }
.antenna { stroke-width: 2.2; transform-origin: 27px 3px }
:global(.stroking) .antenna { animation: stroke 0.11s infinite alternate }
.ant-body { fill: #6e2c14; stroke: #3a1c10; stroke-width: 1.5 }
.ant-shine { stroke: #d58a5c; stroke-width: 3 }
.ant-eye { fill: #fff3dc }

.aphid-limbs { stroke: color-mix(in srgb, var(--dye) 60%, black); stroke-width: 1.7 }
.aphid-body {
  fill: color-mix(in srgb, var(--dye) 72%, white);
  stroke: color-mix(in srgb, var(--dye) 70%, black);
  stroke-width: 1.5;
}
.aphid-bands { stroke: var(--dye); stroke-width: 1.5 }
.aphid-eye { fill: var(--ink) }
.drop { fill: var(--honey); stroke: var(--honey-dark); stroke-width: 1.3; animation: swell 0.3s ease-out }

@keyframes stroke { to { rotate: -24deg } }
@keyframes swell { from { scale: 0 } 70% { scale: 1.25 } }
