/* It's amber and not red, since she has done nothing wrong. */
.put-back {
  position: relative;
  display: flex;
  flex-direction: column;
  gap: 2.5cqh;
  padding: min(var(--gutter), 4.5cqh) var(--gutter);
  border-radius: 1.1rem;
  background: var(--pale-amber);
}

h2 { margin: 0; color: var(--amber); font-size: clamp(0.95rem, 2.8vmin, 1.35rem) }

/* card_grid.stet gives the lengths. */
.cards { display: flex; justify-content: space-between; height: 100% }

.ways {
  display: grid;
  grid-template-columns: repeat(var(--columns), var(--card-width));
  grid-auto-rows: var(--card-height);
  gap: var(--card-gap);
}

.way {
  display: grid;
  grid-template-columns: minmax(0, 1fr) var(--arrow-width);
  align-items: center;
  gap: 0;
  min-height: 0;
  padding: calc(var(--card-edge) - 2px);
  border: 2px solid #e9c683;
  border-radius: 0.9rem;
  background: var(--paper);
}

.things { display: flex; flex-wrap: wrap; justify-content: center }
.thing { position: relative }
.arrow { display: flex; color: var(--amber); font-size: calc(var(--arrow-width) * 0.85) }

.more {
  display: grid;
  flex: none;
  place-content: center;
  justify-items: center;
  gap: 0;
  width: var(--more-width);
  min-height: 0;
  padding: 0;
  border-radius: 0.9rem;
  background: var(--honey);
  color: var(--ink);
  font-size: 16px;
  font-weight: 700;
  line-height: 1.15;
}

.more :global(svg) { font-size: 26px }
.more small { color: inherit; font-size: 11px; white-space: nowrap }

.count {
  position: absolute;
  top: 0;
  right: 0;
  width: 1.5em;
  border-radius: 50%;
  background: var(--amber);
  color: white;
  font-size: max(10px, var(--picture-size) * 0.3);
  font-weight: 700;
  line-height: 1.5;
  text-align: center;
}

/* A phone on its side needs the heading's room for the cards. The bar still says "too much". */
@media (height <= 30rem) {
  h2 { position: absolute; clip-path: inset(50%) }

  /* Nothing else says "Sold out" or "in cash", so such a heading becomes a tab on the corner's top edge. */
  h2.telling {
    bottom: calc(100% - 3px);
    padding-inline: 0.6em;
    border-radius: 0.6em 0.6em 0 0;
    background: var(--pale-amber);
    clip-path: none;
    font-size: 0.8rem;
    line-height: 1.3;
  }
}
