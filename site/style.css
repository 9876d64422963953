@import "stet/look";

@palette { color: #33705f; gray: warm }

/* The page is always light, so that her pictures look the same at any time of day. */
:root {
  --radius: 0.8rem;
  --font-size: 1rem;
  --font-sans: ui-rounded, "Nunito", "Segoe UI", Roboto, "Liberation Sans", sans-serif;
  --font-heading: var(--font-sans);
  --ink: #40382f;
  --cream: #f8f3e9;
  --paper: #fffdf8;
  --edge: #e0d5c1;
  --wood: #dcbb8a;
  --dark-wood: #b98f58;
  --sand: #efe4cf;
  --pale-green: #e2eee4;
  --pale-amber: #fbebcb;
  --honey: #f4cd87;
  --amber: #87560f;
  --pale-blue: #dfecf7;
  --blue: #2b5d86;
}

body { background: var(--cream); color: var(--ink) }

/* A quick second tap mustn't zoom the page, nor a long one select its words. */
button { touch-action: manipulation; user-select: none; -webkit-user-select: none }

button.big {
  flex: none;
  height: auto;
  padding: 0.5em 0.9em;
  font-size: clamp(1.05rem, 3.2vmin, 1.6rem);
  font-weight: 700;
}

@media (prefers-reduced-motion: reduce) {
  * { transition: none !important; animation: none !important }
}
