.editor { width: min(36rem, 100vw - 1rem); max-width: none }

.fields {
  --picture-size: 4rem;
  display: grid;
  grid-template-columns: auto minmax(0, 1fr) 5.5rem;
  align-items: end;
  gap: 0.75rem;
}

.choices { display: grid; grid-template-columns: repeat(8, minmax(0, 1fr)); gap: 0.2rem }

.choices button {
  display: block;
  min-height: 0;
  padding: 0.2rem;
  border: 2px solid transparent;
  border-radius: 0.7rem;
}

.choices button[aria-pressed="true"] { border-color: var(--primary); background: var(--pale-green) }
.swatch { display: block; height: 2rem; border-radius: 0.45rem }
.clear { margin-right: auto }

@media (width <= 30rem) {
  .symbols { grid-template-columns: repeat(6, minmax(0, 1fr)) }
}

/* On a small phone, or with large text, the price goes under the name. */
@media (width <= 22rem) {
  .fields { grid-template-columns: auto minmax(0, 1fr); align-items: center }
  .fields > :global(.picture) { grid-row: span 2 }
}
