h2 { font: italic 700 1.6rem var(--font-heading); outline: none }
ul { display: grid; gap: 0.5rem; margin: 0 0 1rem; padding: 0; list-style: none }
li { margin: 0 }
