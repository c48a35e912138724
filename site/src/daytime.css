.stage { -webkit-tap-highlight-color: transparent }
.stage.walking { touch-action: none }

.news { display: flex; flex-wrap: wrap; justify-content: space-between; align-items: center; gap: 0.2rem }
.news h2 { margin: 0; font: 700 1.6rem var(--font-heading) }
.news small { font-size: 1rem; font-weight: 400 }
.news p { width: 100%; margin: 0 }

/* The advice has room for its longest sentence, so that the button never moves under a finger. */
.advice {
  display: flex;
  align-items: center;
  min-height: 4.4rem;
  margin: 0;
  padding: 0.4rem 0.9rem;
  border-radius: 0.8rem;
  background: #e9e9c2;
  line-height: 1.35;
  transition: background 0.3s;
}
.tone-hopeful { background: #ffe39a }
.tone-worried { background: #f7d3c4 }
