.daytime {
  display: grid;
  grid-template-columns: minmax(0, calc(100dvh - 5.5rem)) minmax(21rem, 27rem);
  gap: 1rem 3rem;
  justify-content: center;
  align-items: center;
  padding: 0.5rem 1.5rem 1rem;
}
.stage { position: relative; -webkit-tap-highlight-color: transparent }
.stage.walking { touch-action: none }
.panel { display: grid; gap: 0.9rem }

.news h2 { margin: 0 0 0.2rem; font: 700 1.6rem var(--font-heading) }
.news small { font-size: 1rem; font-weight: 400 }
.news p { margin: 0 }

/* The advice has room for its longest sentence, so that the button never moves under a finger. */
.advice {
  display: flex;
  align-items: center;
  min-height: 4.9rem;
  margin: 0;
  padding: 0.4rem 0.9rem;
  border-radius: 0.8rem;
  background: #e9e9c2;
  line-height: 1.35;
  transition: background 0.3s;
}
.tone-hopeful { background: #ffe39a }
.tone-worried { background: #f7d3c4 }

.fresh-starts { display: grid; grid-template-columns: 1fr 1fr; gap: 0.3rem 0.5rem }
.fresh-starts small { grid-column: span 2; text-align: center; font-size: 0.75rem }

.buttons { display: flex; gap: 0.5rem }
.buttons button { height: 3.4rem; min-width: 3.4rem; border-radius: 1rem; touch-action: manipulation }
.buttons .honey { flex: 1; font-size: 1.4rem }

@media (max-width: 52rem) and (orientation: portrait) {
  .daytime { grid-template-columns: minmax(0, 38rem); gap: 0.5rem; padding: 0 0.5rem 2rem }
  .panel { padding: 0 0.5rem }
  .buttons { order: -2 }
  .advice { order: -1 }
}
