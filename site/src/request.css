/* It's large enough to read from across a counter, and shrinks only if it must. */
.request {
  --picture-size: 1.9em;
  --smallest: clamp(0.75rem, 2vmin, 1.1rem);
  --largest: clamp(1.2rem, 3.2vmin, 1.8rem);
  display: grid;
  gap: 0.5em;
  font-size: calc(var(--smallest) + (var(--largest) - var(--smallest)) * var(--fit));
  line-height: 1.3;
  overflow-wrap: anywhere;
}

p, ul, li { margin: 0; padding: 0 }
.greeting { font-size: 0.85em }
.ask { font-size: 1.1em; font-weight: 700 }
ul { padding-block: 0.35em; border-block: 2px dashed var(--edge) }
li { display: flex; align-items: center; gap: 0.5em }
li span { margin-left: auto; white-space: nowrap }

/* On a phone held sideways, the sums go beside her things. */
@media (height <= 30rem) and (width >= 33rem) {
  .request { grid-template-columns: minmax(0, 1fr) 12em; gap: 0.3em 1em }
  .greeting, .ask { grid-column: 1 / -1 }
  ul { grid-row: span 2; align-self: start }
  .thanks { grid-column: 2; align-self: end }
}

/* A narrow window has no room for it between the other two buttons. */
@media (width <= 30rem) {
  .say-it { order: -1; width: 100% }
}
