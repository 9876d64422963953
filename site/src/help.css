.help {
  display: flex;
  align-items: center;
  justify-content: center;
  gap: 0.3em;
  height: 2.75rem;
  padding: 0;
  border: 2px solid var(--blue);
  border-radius: 0.8rem;
  background: var(--pale-blue);
  color: var(--blue);
  font-size: 1.15rem;
  font-weight: 700;
}

.help :global(svg) { flex: none; font-size: 1.3em }

/* It never outgrows the window, so its buttons stay in sight. */
.note {
  display: flex;
  flex-direction: column;
  gap: var(--gutter);
  width: min(40rem, 100vw - 1rem);
  max-width: none;
  height: min(26rem, 100svh - 1rem);
  max-height: none;
  padding: calc(var(--gutter) * 1.5);
  color: var(--ink);
}

p { margin: 0; font-size: calc(0.75rem + 0.75rem * var(--fit)); line-height: 1.3; overflow-wrap: anywhere }
.question { margin-top: 0.5em; font-size: calc(1rem + 1rem * var(--fit)); font-weight: 700 }
footer { display: flex; flex-wrap: wrap; justify-content: space-between; gap: var(--gutter); margin: 0 }

/* At this same width, app.css narrows its column. */
@media (width < 56rem) {
  .help { flex-direction: column; gap: 0; font-size: 0.85rem; line-height: 1 }
}

@media (width <= 24rem) {
  footer .big { flex: auto; min-width: 0; white-space: normal }
}
