fieldset {
  --mm: 2.1px;
  display: grid;
  grid-template-columns: repeat(auto-fill, minmax(7.8rem, 1fr));
  gap: 0 0.9rem;
  margin: 0;
  padding: 0;
  border: 0;
}

fieldset:disabled, .unused :global(.coin) { opacity: 0.45 }

/* The last row is kept for a refusal, so no button moves from under a finger when one comes. */
.counter { display: grid; grid-template: 3.8rem auto 1rem / minmax(0, 1fr); gap: 0.3rem; place-items: center }
.refusal { margin: 0; color: var(--amber); font-size: 0.9rem; font-weight: 700; line-height: 1; white-space: nowrap }
.stepper { display: flex; gap: 0.15rem }
.stepper input { width: 2.5rem; min-width: 0; padding-inline: 0; font-weight: 700; text-align: center }

.summary { display: flex; align-items: center; justify-content: space-between; gap: 0.5rem; margin-top: auto }
.summary select { width: auto }
.summary b { color: var(--primary); font-size: 1.3rem }

.practice { margin: 0; color: var(--amber); font-weight: 700; text-align: center }

.question {
  --mm: 2.1px;
  display: grid;
  gap: 0.6rem;
  padding: 0.9rem;
  border-radius: 0.8rem;
  background: var(--pale-amber);
  text-align: center;
}
