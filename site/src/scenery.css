path, circle { fill: none; stroke-linecap: round; stroke-linejoin: round }
.stem-edge { stroke: var(--stem-dark); stroke-width: 23 }
.stem { stroke: var(--stem); stroke-width: 18 }
.stem-light { stroke: #fff5; stroke-width: 3 }
.joint { fill: var(--stem-dark) }
.vine { stroke: var(--stem-dark); stroke-width: 4 }
.stalk { stroke: var(--stem-dark); stroke-width: 6 }
.trunk { stroke: var(--stem-dark); stroke-width: 14 }
.leaf { fill: var(--leaf); stroke: var(--stem-dark); stroke-width: 1.5; vector-effect: non-scaling-stroke }
.vein { stroke: var(--stem-dark); stroke-width: 1; opacity: 0.5; vector-effect: non-scaling-stroke }
.soil { fill: #b99468 }
.nest { fill: #4a3220 }
.grit { stroke: #8a6942; stroke-width: 6 }
.bean-petal { fill: #fffefa; stroke: #b9ad94; stroke-width: 1.5 }
.bean-spot { fill: #3d2a40 }
.rose-petal { fill: #f6b3bf; stroke: #cf6f86; stroke-width: 1.5 }
.rose-stamens { stroke: #d99114; stroke-width: 4; stroke-dasharray: 0.1 6.7 }
.rose-heart { fill: #f3c642 }
.thistle-tuft { stroke: #a564c4; stroke-width: 4.5 }
.wash { fill: #e9e9c2 }
.clearing { fill: #fdf9ea }
