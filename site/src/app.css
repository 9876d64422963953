.app {
  --gutter: clamp(0.5rem, 2.2vmin, 1.25rem);
  display: grid;
  grid-template: 2.75rem 1fr / minmax(0, 1fr);
  gap: calc(var(--gutter) / 2);
  max-width: 90rem;
  min-height: 100svh;
  margin-inline: auto;
  padding: calc(var(--gutter) / 2) var(--gutter) var(--gutter);
  background: none;
  color: var(--ink);
}

header { position: relative; display: flex; align-items: center; justify-content: space-between; gap: 0.5rem }
h1 { margin: 0; font-size: 1.15rem }
main { display: grid; grid-template-columns: minmax(0, 1fr); outline: none }

/* Its columns are fixed, so "Help" stays put whatever the other button says. */
.corner { display: grid; flex: none; grid-template-columns: 6rem 7.5rem; align-items: center; gap: var(--gutter) }
.set-up { grid-column: 2 }
.unsaved { border: 2px solid var(--amber); background: var(--pale-amber); color: var(--amber); font-weight: 700 }

.steps { display: flex; margin: 0; padding: 0; font-size: clamp(0.8rem, 2.4vmin, 1.15rem) }

.steps li {
  display: flex;
  align-items: center;
  gap: 0.3em;
  margin: 0;
  padding: 0.3em 0.7em;
  border-bottom: 3px solid var(--edge);
  color: var(--muted-foreground);
  font-weight: 700;
}

.steps li[aria-current] {
  border-color: var(--primary);
  border-radius: 0.6em 0.6em 0 0;
  background: var(--pale-green);
  color: var(--primary);
}

/* It takes no room of its own, so nothing moves when practice ends. */
.practice {
  margin: 0;
  padding: 0.2em 0.8em;
  border: 2px dashed var(--amber);
  border-radius: 1em;
  background: var(--pale-amber);
  color: var(--amber);
  font-size: clamp(0.9rem, 2.8vmin, 1.3rem);
  font-weight: 700;
  white-space: nowrap;
}

/* The corner shrinks, to leave room for the title and her steps. "Help" fits its narrower column only
   because help.css stacks it at this same width. */
@media (width < 56rem) {
  .corner { grid-template-columns: 2.9rem 3.6rem; gap: 0.3rem }
  .set-up { height: 2.25rem; min-height: 0; padding: 0; border-radius: 0.8rem; font-size: 0.8rem; line-height: 1.1; white-space: normal }
}

/* Where there's a title, "Practice money" takes its place. */
@media (width > 47rem) {
  .practice { position: absolute }
  header:has(.practice) h1 { opacity: 0 }
}

/* A phone has no room for the title, which stays for screen readers. */
@media (width <= 47rem) {
  h1 { position: absolute; clip-path: inset(50%) }
}

/* "Practice money" no longer fits between her steps and the corner, so it goes above the steps. */
@media (width <= 33rem) {
  .practice { position: absolute; top: -2px; padding-block: 0; border-width: 1px; line-height: 1.3 }
  .steps { align-self: end }
  .steps li { padding-block: 0.1em }
}

/* On a small phone, her steps close up so that they fit beside the corner. */
@media (width <= 24rem) {
  header { gap: 0.2rem }
  .steps li { padding-inline: 0.25em }
}

/* With large text, only the step that she's at keeps its word, so both buttons stay in sight. */
@media (width < 20rem) {
  .steps li:not([aria-current]) { padding-inline: 0.3rem; font-size: 0 }
  .steps :global(svg) { font-size: 0.8rem }
  .practice { padding-inline: 0.5em; font-size: 0.8rem }
}
