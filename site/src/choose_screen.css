/* No row's height depends on what's in the basket, so a tap never shifts a picture. The rows share
   the window's height, so what sets the bar's and the basket's is here too, and their sheets read it. */
.choose {
  --bar-font-size: clamp(0.85rem, 3.4vmin, 1.5rem);
  --tube-height: clamp(1.9rem, 6vmin, 3.2rem);
  --handle-display: block;
  --spot-height: clamp(2.75rem, 9vmin, 5.5rem);
  display: grid;
  grid-template: auto minmax(11rem, 9fr) auto minmax(7rem, 5fr) / minmax(0, 1fr);
  gap: var(--gutter);
}

.shelf { display: grid }
.next { display: grid; grid-template: minmax(0, 1fr) / minmax(0, 1fr); container-type: size; outline: none }

/* In a short window the basket is lower and has no handle, so that the put-back cards stay in sight.
   A landscape one takes its rows from the last rule below. */
@media (orientation: portrait) and (height <= 39.5rem),
  (orientation: portrait) and (width >= 28rem) and (height <= 47rem),
  (height <= 22.4rem) {
  .choose { --handle-display: none; --spot-height: 2.5rem; grid-template-rows: auto minmax(11rem, 1fr) auto 6.5rem }
}

/* However wide the shortest windows are, they have a small phone's bar and gaps, which leaves the
   height to the shelf. */
@media (orientation: portrait) and (height <= 37rem) {
  .choose { --bar-font-size: 0.85rem; --tube-height: 1.9rem; gap: 0.5rem }
}

@media (orientation: landscape) {
  .choose { grid-template: auto auto minmax(4.5rem, 1fr) / minmax(0, 3fr) minmax(19rem, 2fr) }
  .top { grid-column: 1 / -1 }
  .shelf { grid-row: span 2 }
}
