.evening { display: grid; align-content: center; gap: 0.6rem; min-height: calc(100dvh - 5rem); max-width: 64rem; margin: 0 auto; padding: 0 1rem 1.5rem; text-align: center }
.evening > * { min-width: 0 }
h2 { margin: 0; color: var(--honey); font: italic 700 2.1rem var(--font-heading); outline: none }
p { margin: 0 }
.evening :global([role="tablist"]) { justify-self: center }
.evening :global([role="tabpanel"]) { display: grid; gap: 0.4rem; padding: 0 }
.summary { display: flex; flex-wrap: wrap; justify-content: center; align-items: center; gap: 0.4rem 0.8rem; font-size: 1.05rem }
.key { font-size: 0.8rem; opacity: 0.75 }

.laps { display: flex; flex-wrap: wrap; justify-content: center; gap: 0.4rem; margin: 0.2rem 0; padding: 0; list-style: none }
.laps li { margin: 0; padding: 0.25rem 0.7rem; border-radius: 0.6rem; background: #ffffff14 }
.laps small { color: inherit; opacity: 0.75 }

footer { display: flex; flex-wrap: wrap; justify-content: center; align-items: center; gap: 0.8rem 2rem }
footer :global(.drop-counts) { width: min(100%, 23rem) }
