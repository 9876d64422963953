.pay, .done { display: grid; grid-template: 1fr auto / minmax(0, 1fr); gap: var(--gutter) }
.money, .outcome { display: flex; flex-direction: column; gap: var(--gutter) }

section {
  display: flex;
  flex-direction: column;
  gap: calc(var(--gutter) * 0.7);
  min-width: 0;
  padding: calc(var(--gutter) * 1.3);
  border-radius: 1.1rem;
}

h2 { display: flex; align-items: center; gap: 0.4em; margin: 0; font-size: clamp(1.05rem, 3.2vmin, 1.6rem) }
footer { display: flex; flex-wrap: wrap; grid-column: 1 / -1; justify-content: space-between; gap: var(--gutter) }

.give, .mine { flex: 2; background: var(--pale-green) }
.give h2, .show h2, .mine h2 { color: var(--primary) }
.show { border: 2px solid var(--edge); background: white }
.show :global(.opening) { align-content: start }

/* Coins shrink no further than a pixel to a millimeter. */
.give :global(.coins) { --mm: calc(1px + (clamp(2.6px, 0.52vmin, 4.6px) - 1px) * var(--fit)) }
.change :global(.coins) { --mm: calc(1px + (clamp(1.8px, 0.33vmin, 3px) - 1px) * var(--fit)) }

.change { background: var(--sand) }
.change.due { flex: 1 }
.done .change { align-items: center }
.change p { margin: 0.4em 0 0; font-size: calc(0.8rem + 0.2rem * var(--fit)); line-height: 1.25; text-align: center }

.mine { align-items: center }
.mine h2 { font-size: clamp(1.2rem, 5vmin, 2.4rem) }

.mine ul {
  --picture-size: calc(2rem + (clamp(5rem, 18vmin, 10rem) - 2rem) * var(--fit));
  display: flex;
  flex-wrap: wrap;
  justify-content: center;
  gap: calc(var(--gutter) * 0.7);
  margin: 0;
  padding: 0;
  font-size: calc(0.75rem + 0.25rem * var(--fit));
}

.mine li {
  display: grid;
  justify-items: center;
  margin: 0;
  padding: calc(var(--gutter) * (0.4 + 0.6 * var(--fit)));
  border-radius: 1.1rem;
  background: var(--paper);
  font-weight: 700;
  overflow-wrap: anywhere;
  text-align: center;
}

.both { grid-template-columns: repeat(2, minmax(0, 1fr)) }

@media (orientation: landscape) and (height < 35rem) {
  .money:has(.due), .outcome { flex-direction: row }
  .give, .mine { flex: 3 }
  .change.due, .done .change { flex: 2; justify-content: center }
  section { padding-block: var(--gutter) }
}
