.drop-counts { display: grid; grid-template-columns: repeat(4, 1fr); gap: 0; margin: 0; text-align: center }
.drop-counts div { position: relative; display: flex; flex-direction: column-reverse; justify-content: flex-end }
.drop-counts div + div::before { content: "+"; position: absolute; top: 0.3rem; left: -0.3rem; opacity: 0.6 }
.drop-counts div:last-child::before { content: "=" }
.drop-counts dd { margin: 0; font: 700 1.4rem var(--font-heading); font-variant-numeric: lining-nums tabular-nums }
.drop-counts dt { color: inherit; font-size: 0.8rem; opacity: 0.75 }
