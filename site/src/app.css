.app {
  --gutter: clamp(0.5rem, 2.2vmin, 1.25rem);
  display: grid;
  grid-template: 2.75rem 1fr / minmax(0, 1fr);
  gap: calc(var(--gutter) / 2);
  max-width: 90rem;
  min-height: 100svh;
  margin-inline: auto;
  padding: calc(var(--gutter) / 2) var(--gutter) var(--gutter);
  background: none;
  color: var(--ink);
}

header { display: flex; align-items: center; justify-content: space-between; gap: 0.5rem }
h1 { margin: 0; font-size: 1.15rem }
main { display: grid; grid-template-columns: minmax(0, 1fr); outline: none }
