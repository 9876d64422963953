/* It takes no room, so no picture moves for it. */
.price-mark {
  position: absolute;
  top: var(--mark-top, -0.2em);
  left: -0.3em;
  display: grid;
  place-content: center;
  width: 1.5em;
  height: 1.5em;
  border: 1px solid var(--blue);
  border-radius: 50%;
  background: var(--pale-blue);
  color: var(--blue);
}
