/* It's large enough to read from across a counter. */
.request {
  --picture-size: 1.9em;
  display: grid;
  gap: 0.5em;
  font-size: clamp(1.2rem, 3.2vmin, 1.8rem);
  line-height: 1.3;
  overflow-wrap: anywhere;
}

p, ul, li { margin: 0; padding: 0 }
.greeting { font-size: 0.85em }
.ask { font-size: 1.1em; font-weight: 700 }
ul { padding-block: 0.35em; border-block: 2px dashed var(--edge) }
li { display: flex; align-items: center; gap: 0.5em }
li span { margin-left: auto; white-space: nowrap }
button { margin-top: auto }
