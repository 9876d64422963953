/* No row's height depends on what's in the basket, so a tap never shifts a picture. */
.choose {
  display: grid;
  grid-template: auto minmax(15.5rem, 8fr) auto minmax(10rem, 5fr) / minmax(0, 1fr);
  gap: var(--gutter);
}

.shelf { display: grid }

@media (orientation: landscape) {
  .choose { grid-template: auto auto minmax(8rem, 1fr) / minmax(0, 3fr) minmax(19rem, 2fr) }
  .top { grid-column: 1 / -1 }
  .shelf { grid-row: span 2 }
}
