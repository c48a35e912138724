.daytime {
  display: grid;
  grid-template-columns: minmax(0, calc(100dvh - 5.5rem)) minmax(21rem, 27rem);
  gap: 1rem 3rem;
  justify-content: center;
  align-items: center;
  padding: 0.5rem 1.5rem 1rem;
}
.stage { position: sticky; top: 0; align-self: start; -webkit-tap-highlight-color: transparent }
.stage.walking { touch-action: none }
.panel { display: grid; grid-template-columns: minmax(0, 1fr); gap: 0.7rem }

.news { display: flex; flex-wrap: wrap; justify-content: space-between; align-items: center; gap: 0.2rem }
.news h2 { margin: 0; font: 700 1.6rem var(--font-heading) }
.news small { font-size: 1rem; font-weight: 400 }
.news p { width: 100%; margin: 0 }

/* The advice has room for its longest sentence, so that the button never moves under a finger. */
.advice {
  display: flex;
  align-items: center;
  min-height: 4.4rem;
  margin: 0;
  padding: 0.4rem 0.9rem;
  border-radius: 0.8rem;
  background: #e9e9c2;
  line-height: 1.35;
  transition: background 0.3s;
}
.tone-hopeful { background: #ffe39a }
.tone-worried { background: #f7d3c4 }

@media (max-width: 52rem) and (orientation: portrait) {
  .daytime { grid-template-columns: minmax(0, 38rem); gap: 0.5rem; padding: 0 0.5rem 2rem }
  .stage { position: static }
  .panel { padding: 0 0.5rem }
  .advice { order: -1 }
}

/* On a phone that's held sideways, the garden takes what it can, and the panel has the rest. */
@media (orientation: landscape) and ((max-width: 52rem) or (max-height: 30rem)) {
  .daytime {
    grid-template-columns: min(100dvh - 3.25rem, 100% - 14.5rem) minmax(0, 27rem);
    gap: 0.5rem;
    align-items: start;
    padding: 0 0.75rem 0 0.25rem;
  }
  .panel { padding-block: 0.5rem 1rem }
  .advice { order: -1 }
}
