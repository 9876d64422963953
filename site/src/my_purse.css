.my-purse {
  display: flex;
  flex-direction: column;
  gap: 2.5cqh;
  padding: min(var(--gutter), 4.5cqh) var(--gutter);
  border-radius: 1.1rem;
  background: var(--pale-green);
}

h2 { margin: 0; color: var(--primary); font-size: clamp(0.95rem, 2.8vmin, 1.35rem) }
p { flex: 1; align-content: center; margin: 0; line-height: 1.2; text-align: center }

/* purse_layout.stet gives the scale. */
.contents { display: grid; align-content: center }
.kinds { display: flex; flex-wrap: wrap; align-items: end; justify-content: center; gap: calc(var(--mm) * 3) }
.kind { display: grid; justify-items: center }

/* It overlaps only the coin's rim. Rounder corners would cut into two digits. */
.count {
  width: calc(var(--mm) * var(--count-width));
  margin-top: calc(var(--mm) * -4);
  border-radius: calc(var(--mm) * 4);
  background: var(--primary);
  color: white;
  font-size: calc(var(--mm) * 11.5);
  line-height: calc(var(--mm) * (var(--count-height) + 4));
  text-align: center;
}

@media (height <= 40rem), (width <= 30rem) {
  h2 { display: none }
}

/* A short panel has its button at the side, which leaves the coins its whole height. */
@container (height <= 8rem) {
  .my-purse { flex-direction: row; gap: 0.4rem }
  h2 { display: none }
  button.big { flex-direction: column; gap: 0.1em; padding: 0 0.45em; font-size: 0.95rem }
  button :global(svg) { font-size: 1.6rem }
}
