@import "stet/look";
@import "./layout.css";

@palette { color: #4f7a2e; gray: warm }

:root {
  --font-heading: "Iowan Old Style", "Palatino Linotype", Palatino, Georgia, "Liberation Serif", serif;
  --paper: #f7f0dc;
  --ink: #33281a;
  --honey: #f8bf3c;
  --honey-dark: #b0720a;
  --stem: #8db457;
  --stem-dark: #557d36;
  --leaf: #b9d184;
  --alarm: #c13522;
}

body { background: var(--paper); color: var(--ink) }
main { min-height: 100dvh; outline: none }
main.light { --secondary: #eadfc0; --muted: #eadfc0; --popover: #fdf9ea; background: var(--paper); color: var(--ink) }
main.dark { --secondary: #ffffff24; background: linear-gradient(#191d3a, #2f2a50 70%, #4a3654); color: var(--paper) }

/* The button that moves the game on. */
button.honey {
  height: 3rem;
  padding: 0 1.5rem;
  border: 0;
  border-radius: 1rem;
  background: var(--honey);
  box-shadow: 0 3px 0 var(--honey-dark);
  color: var(--ink);
  font: 700 1.15rem var(--font-heading);
  user-select: none;
}
button.honey:hover { background: #fcca58 }
button.honey:active { box-shadow: inset 0 3px 0 var(--honey-dark) }

/* Each aphid has a color, which her thread has in the cloth too. */
.dye-0 { --dye: #3f9142 }
.dye-1 { --dye: #d2517c }
.dye-2 { --dye: #2f7fc1 }
.dye-3 { --dye: #8a55b8 }
.dye-4 { --dye: #dd6b20 }
.dye-5 { --dye: #16938e }
.dye-6 { --dye: #a23b34 }
.dye-7 { --dye: #5560ad }

@media (prefers-reduced-motion: reduce) {
  * { animation: none !important; transition: none !important }
}
