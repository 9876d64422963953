/* Only the list scrolls, so the buttons and any refusal stay in sight. */
.cashier {
  display: flex;
  width: min(36rem, 100vw - 1rem);
  max-width: none;
  max-height: calc(100dvh - 1rem);
  padding: calc(var(--gutter) * 1.5);
  color: var(--ink);
}

form { display: flex; flex: 1; flex-direction: column; gap: var(--gutter); min-width: 0; max-width: none; margin: 0 }
h2, p, footer { margin: 0 }
h2 { outline: none }
.alert { overflow-wrap: anywhere }
ul { margin: 0; padding: 0; border-block: 1px solid var(--edge); overflow-y: auto }

li {
  --picture-size: 2.75rem;
  display: grid;
  grid-template-columns: auto minmax(0, 1fr) auto auto;
  align-items: center;
  gap: 0.2rem 0.75rem;
  margin: 0;
  padding: 0.4rem 0.2rem;
}

li + li { border-top: 1px solid var(--edge) }
b { overflow-wrap: anywhere }
label { display: flex; align-items: center; gap: 0.3rem; margin: 0; white-space: nowrap }
.price input { flex: none; width: 4.2rem; padding-inline: 0.4rem; font-size: 1rem; font-weight: 700; text-align: right }

/* On a phone the name has a line to itself. */
@media (width <= 30rem) {
  li { grid-template-columns: auto minmax(0, 1fr) auto; column-gap: 0.4rem }
  li > :global(.picture) { grid-row: span 2 }
  b { grid-column: span 2 }
}

/* On a small one, or with large text, so has "Sold out". */
@media (width < 22rem) {
  li { grid-template-columns: auto minmax(0, 1fr) }
  li > :global(.picture) { grid-row: span 3 }
  b { grid-column: auto }
}
