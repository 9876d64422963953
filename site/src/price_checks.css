.price-check, .today { --picture-size: 2.25rem; display: flex; gap: 0.6rem; padding: 0.7rem 0.9rem; border-radius: 0.8rem }
.price-check { flex-wrap: wrap; align-items: center; justify-content: space-between; background: var(--pale-amber) }
.today { flex-direction: column; align-items: start; background: var(--pale-blue) }

p { display: flex; align-items: center; gap: 0.5rem; margin: 0; font-weight: 700; overflow-wrap: anywhere }
.answers { display: flex; gap: 0.5rem }
button:not(.primary) { background: var(--paper) }
