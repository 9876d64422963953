/* It's four by three on every screen, and nothing inside it can change a place's size. */
.shelves {
  display: grid;
  grid-template: repeat(3, minmax(0, 1fr)) / repeat(4, minmax(0, 1fr));
  container-type: size;
  padding-inline: 0.3rem;
  border-radius: 1.1rem 1.1rem 0.4rem 0.4rem;
  background:
    linear-gradient(to top, var(--dark-wood) 1.5%, var(--wood) 1.5% 6%, transparent 6%) 0 0 / 100% 33.334%,
    var(--sand);
}

.place { margin: 2cqh 1cqw }

.tile {
  position: relative;
  display: grid;
  grid-template: minmax(0, 1fr) auto auto / minmax(0, 1fr);
  gap: 0;
  width: auto;
  padding: 1.5cqmin 0.4cqmin 1cqmin;
  border: 3px solid transparent;
  border-radius: 3cqmin 3cqmin 0.6cqmin 0.6cqmin;
  background: var(--paper);
  color: var(--ink);
  font-size: clamp(0.75rem, 3.5cqmin, 1.4rem);
  line-height: 1.2;
  text-align: center;
  transition: border-color 0.3s;
}

.tile.chosen { border-color: var(--primary) }
.tile.marked { background: var(--pale-blue) }
.marked .price { color: var(--blue); font-weight: 700 }
.sold-out :is(.name, .price) { text-decoration: line-through }
.name { overflow: hidden; font-weight: 700; text-overflow: ellipsis; white-space: nowrap }

.count {
  position: absolute;
  top: -0.45em;
  right: -0.45em;
  width: 1.7em;
  border-radius: 50%;
  background: var(--primary);
  color: white;
  font-weight: 700;
  line-height: 1.7;
}

/* On a small phone, or in a small square window, the price becomes a tag in the corner, which
   leaves the room to the picture. */
@media (width <= 30rem) and (height <= 47rem),
  (height <= 30rem),
  (orientation: portrait) and (min-aspect-ratio: 3 / 4) and (height <= 50rem) {
  .price {
    position: absolute;
    top: -0.5em;
    left: -0.5em;
    padding: 0.1em 0.3em;
    border-radius: 0.4em;
    background: var(--pale-amber);
    font-size: 0.9em;
  }

  .marked { --mark-top: 0.9em }
  .marked .price { background: var(--pale-blue) }
}
