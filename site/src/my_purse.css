.my-purse {
  --mm: clamp(1.25px, 0.62cqmin, 2.4px);
  display: flex;
  flex-direction: column;
  gap: 2.5cqh;
  padding: var(--gutter);
  border-radius: 1.1rem;
  background: var(--pale-green);
}

h2 { margin: 0; color: var(--primary); font-size: clamp(0.95rem, 2.8vmin, 1.35rem) }
p { margin: 0; text-align: center }
.contents { display: grid; flex: 1; align-content: safe center; min-height: 0; overflow-y: auto }

@media (max-height: 40rem), (max-width: 30rem) {
  h2 { display: none }
}

@media (max-height: 30rem) {
  .my-purse { --mm: 0.85px }
}
