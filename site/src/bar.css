/* choose_screen.css gives the tube's height and the font's size, to suit the window. */
.bar {
  display: grid;
  grid-template: "figures ." 1.9em "tube spill" var(--tube-height) / minmax(0, 5fr) minmax(0, 1fr);
  row-gap: 0.2rem;
  font-size: var(--bar-font-size);
}

.figures { grid-area: figures; display: grid; grid-template-columns: 1fr auto 1fr; margin: 0; white-space: nowrap }
.figures > span { display: flex; align-items: center; gap: 0.3em }
.money { justify-self: end }
.verdict { padding-inline: 0.7em; border-radius: 1em; color: var(--primary) }
.over .verdict { background: var(--pale-amber); color: var(--amber) }

.tube {
  grid-area: tube;
  display: flex;
  overflow: hidden;
  border: 3px solid var(--ink);
  border-radius: 2rem 0.3rem 0.3rem 2rem;
  background: var(--paper);
}

.tube div {
  display: grid;
  flex: none;
  place-content: center;
  container-type: size;
  box-shadow: inset -2px 0 var(--paper);
  transition: width 0.5s;
}

/* A picture has its piece's color, so it's on a pale disc. That needs a piece as wide as it's high. */
.disc { --picture-size: 80cqh; display: none; padding: 6cqh; border-radius: 50%; background: var(--paper) }

@container (min-aspect-ratio: 1) {
  .disc { display: block }
}

.spill {
  grid-area: spill;
  margin-block: 3px;
  border-radius: 0 2rem 2rem 0;
  background: radial-gradient(circle, #e3a94b 22%, transparent 26%) 0 50% / 0.9rem 0.9rem, var(--honey);
  transition: width 0.5s;
}
