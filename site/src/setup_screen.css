.setup { display: grid; grid-template-columns: minmax(0, 1fr); align-content: start; gap: var(--gutter) }

section {
  display: flex;
  flex-direction: column;
  gap: 0.9rem;
  padding: calc(var(--gutter) * 1.2);
  border: 1px solid var(--edge);
  border-radius: 1.1rem;
  background: var(--paper);
}

section > h2 { margin: 0; font-size: 1.3rem }
section > p { margin: -0.7rem 0 0; color: var(--muted-foreground) }
.words { grid-column: 1 / -1 }
.shelf { display: grid; height: clamp(19rem, 36vw, 27rem) }

.vacant {
  display: grid;
  place-content: center;
  width: auto;
  margin: 2cqh 1cqw;
  border: 2px dashed var(--dark-wood);
  border-radius: 0.8rem;
  font-size: 1.6rem;
}

@media (width >= 56rem) {
  .setup { grid-template-columns: repeat(2, minmax(0, 1fr)) }
}
