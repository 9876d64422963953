.pay, .done, .money { display: grid; grid-template-columns: minmax(0, 1fr); gap: var(--gutter) }
.pay, .done { grid-template-rows: 1fr auto auto }
.money { grid-template-rows: 1fr auto }

section {
  display: flex;
  flex-direction: column;
  gap: var(--gutter);
  padding: calc(var(--gutter) * 1.3);
  border-radius: 1.1rem;
}

h2 { display: flex; align-items: center; gap: 0.4em; margin: 0; font-size: clamp(1.05rem, 3.2vmin, 1.6rem) }
footer { display: flex; grid-column: 1 / -1; justify-content: space-between; gap: var(--gutter) }

.give { background: var(--pale-green) }
.give h2, .show h2, .mine h2 { color: var(--primary) }
.show { border: 2px solid var(--edge); background: white }

/*
 * She might never think to scroll, so the coins shrink to fit the part of the window that's below
 * their heading. Each line tries some number of rows, which are at most 31 mm high. All but the
 * last may end in a space that's just too short for a note, which takes 57 mm.
 */
.tray {
  --room: calc(100svh - 4.75rem - 4 * var(--gutter));
  --fitting-mm: max(
    min(100cqw * 1 / (var(--length) + 0 * 57), var(--room) / (1 * 31)),
    min(100cqw * 2 / (var(--length) + 1 * 57), var(--room) / (2 * 31)),
    min(100cqw * 3 / (var(--length) + 2 * 57), var(--room) / (3 * 31)),
    min(100cqw * 4 / (var(--length) + 3 * 57), var(--room) / (4 * 31)),
    min(100cqw * 6 / (var(--length) + 5 * 57), var(--room) / (6 * 31)),
    min(100cqw * 9 / (var(--length) + 8 * 57), var(--room) / (9 * 31)),
    min(100cqw * 14 / (var(--length) + 13 * 57), var(--room) / (14 * 31))
  );
  --mm: clamp(1px, var(--fitting-mm), clamp(2.6px, 0.52vmin, 4.6px));
  display: grid;
  flex: 1;
  align-content: center;
  min-height: min-content;
  max-height: var(--room);
  container-type: inline-size;
}

.change { --mm: clamp(1.8px, 0.33vmin, 3px); background: #efe4cf }
.done .change { align-items: center }
.change p { margin: 0; text-align: center }

.mine {
  --picture-size: clamp(5rem, 18vmin, 10rem);
  align-items: center;
  justify-content: space-evenly;
  background: var(--pale-green);
}

.mine h2 { font-size: clamp(1.3rem, 5vmin, 2.4rem) }
.mine ul { display: flex; flex-wrap: wrap; justify-content: center; gap: var(--gutter); margin: 0; padding: 0 }

.mine li {
  display: grid;
  justify-items: center;
  margin: 0;
  padding: var(--gutter);
  border-radius: 1.1rem;
  background: var(--paper);
  font-weight: 700;
}

@media (orientation: landscape) {
  .pay { grid-template: 1fr auto / repeat(2, minmax(0, 1fr)) }
}
