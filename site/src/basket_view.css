/* choose_screen.css gives the spots' height, and says whether there's room for the handle. */
.basket { outline: none }

/* The heading's border is the basket's handle. */
h2 {
  display: var(--handle-display);
  width: 56%;
  margin: 0 auto;
  padding-top: 0.3em;
  border: 0.45em solid var(--dark-wood);
  border-bottom: 0;
  border-radius: 3em 3em 0 0;
  font-size: clamp(0.85rem, 2.6vmin, 1.25rem);
  line-height: 1.6;
  text-align: center;
}

.spots {
  position: relative;
  display: grid;
  grid-template: repeat(2, var(--spot-height)) / repeat(6, minmax(0, 1fr));
  gap: 0.3rem;
  padding: 0.4rem 0.8rem 0.7rem;
  border-top: 0.6rem solid var(--dark-wood);
  border-radius: 0.5rem 0.5rem 1.8rem 1.8rem;
  background: repeating-conic-gradient(var(--wood) 0 25%, #e3c79c 0 50%) 0 0 / 2.8rem 1.2rem;
}

.spot button {
  position: relative;
  display: block;
  width: 100%;
  height: 100%;
  min-height: 0;
  padding: 0.2rem;
  border-radius: 0.8rem;
  background: var(--paper);
  font-size: clamp(0.7rem, 1.9vmin, 1rem);
}

.spot .marked { background: var(--pale-blue) }

.minus, .count {
  position: absolute;
  right: -0.2em;
  display: grid;
  place-content: center;
  width: 1.5em;
  height: 1.5em;
  border-radius: 50%;
}

.minus { bottom: -0.2em; border: 1px solid var(--dark-wood); background: var(--cream) }
.count { top: -0.2em; background: var(--primary); color: white; font-weight: 700 }

.hint {
  position: absolute;
  top: 50%;
  left: 50%;
  translate: -50% -50%;
  width: max-content;
  margin: 0;
  padding: 0.4em 0.9em;
  border-radius: 1em;
  background: var(--cream);
}

@media (orientation: portrait) and (width >= 44rem) {
  h2 { width: 36% }
  .spots { grid-template: 4rem / repeat(12, minmax(0, 1fr)) }
}
