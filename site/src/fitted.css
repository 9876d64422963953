/* The box is measured, so what's in it mustn't change its size. */
.fitted { --fit: 1; display: flex; flex: 1; flex-direction: column; width: 100%; min-height: 3rem; contain: size }

.opening { display: grid; flex: 1; grid-template-columns: minmax(0, 1fr); align-content: safe center; min-height: 0; overflow: hidden }
.has-more .opening { overflow-y: auto }

/* Scrolling stops at a whole pixel, which could leave a sliver of the last row hidden. */
.content { padding-bottom: 1px }

.more {
  display: flex;
  flex: none;
  align-items: center;
  justify-content: center;
  gap: 0.3em;
  height: clamp(2rem, 6vmin, 2.75rem);
  min-height: 0;
  border-radius: 0.7rem;
  background: var(--honey);
  color: var(--ink);
  font-size: 1.1rem;
  font-weight: 700;
}
