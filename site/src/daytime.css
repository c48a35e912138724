.daytime {
  display: grid;
  grid-template-columns: minmax(0, calc(100dvh - 5.5rem)) minmax(21rem, 27rem);
  gap: 1rem 3rem;
  justify-content: center;
  align-items: center;
  padding: 0.5rem 1.5rem 1rem;
}
.stage { position: relative; -webkit-tap-highlight-color: transparent }
.stage.walking { touch-action: none }
.panel { display: grid; gap: 0.9rem }

.buttons { display: flex; gap: 0.5rem }
.buttons button { height: 3.4rem; min-width: 3.4rem; border-radius: 1rem; touch-action: manipulation }
.press {
  flex: 1;
  border: 0;
  background: var(--honey);
  box-shadow: 0 3px 0 var(--honey-dark);
  color: var(--ink);
  font: 700 1.4rem var(--font-heading);
  user-select: none;
}
.press:active { translate: 0 3px; box-shadow: none }

.drop-counts { display: grid; grid-template-columns: repeat(4, 1fr); gap: 0; margin: 0; text-align: center }
.drop-counts div { position: relative; display: flex; flex-direction: column-reverse }
.drop-counts div + div::before { content: "+"; position: absolute; top: 0.3rem; left: -0.3rem; opacity: 0.6 }
.drop-counts div:last-child::before { content: "=" }
.drop-counts dd { margin: 0; font: 700 1.4rem var(--font-heading); font-variant-numeric: lining-nums tabular-nums }
.drop-counts dt { color: inherit; font-size: 0.8rem; opacity: 0.75 }

@media (max-width: 52rem) and (orientation: portrait) {
  .daytime { grid-template-columns: minmax(0, 38rem); gap: 0.5rem; padding: 0 0.5rem 2rem }
  .panel { padding: 0 0.5rem }
}
