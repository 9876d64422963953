/* It's amber and not red, since she has done nothing wrong. */
.put-back {
  --picture-size: clamp(2.5rem, 9vmin, 4.5rem);
  overflow-y: auto;
  padding: var(--gutter);
  border-radius: 1.1rem;
  background: var(--pale-amber);
}

h2 { margin: 0 0 0.5em; color: var(--amber); font-size: clamp(0.95rem, 2.8vmin, 1.35rem) }
.ways { display: flex; flex-wrap: wrap; gap: calc(var(--gutter) * 0.7) }

.way {
  display: flex;
  flex-wrap: wrap;
  align-items: center;
  gap: 0.1rem;
  width: auto;
  padding: 0.4rem 0.5rem;
  border: 2px solid #e9c683;
  border-radius: 0.9rem;
  background: var(--paper);
}

.thing { position: relative }
.arrow { display: flex; color: var(--amber); font-size: calc(var(--picture-size) * 0.42) }

.count {
  position: absolute;
  top: -0.2em;
  right: -0.2em;
  width: 1.5em;
  border-radius: 50%;
  background: var(--amber);
  color: white;
  font-size: calc(var(--picture-size) * 0.3);
  font-weight: 700;
  line-height: 1.5;
  text-align: center;
}
