/* No row's height depends on what's in the basket, so a tap never shifts a picture. */
.choose {
  display: grid;
  grid-template: auto minmax(11rem, 9fr) auto minmax(7rem, 5fr) / minmax(0, 1fr);
  gap: var(--gutter);
}

.shelf { display: grid }
.next { display: grid; grid-template: minmax(0, 1fr) / minmax(0, 1fr); container-type: size; outline: none }

@media (orientation: portrait) and (max-height: 39.5rem),
  (orientation: portrait) and (min-width: 28rem) and (max-height: 47rem) {
  .choose { grid-template-rows: auto minmax(11rem, 1fr) auto 6.5rem }
}

/* However wide the shortest windows are, they have a small phone's gaps. */
@media (orientation: portrait) and (max-height: 37rem) {
  .choose { gap: 0.5rem }
}

@media (orientation: landscape) {
  .choose { grid-template: auto auto minmax(4.5rem, 1fr) / minmax(0, 3fr) minmax(19rem, 2fr) }
  .top { grid-column: 1 / -1 }
  .shelf { grid-row: span 2 }
}
