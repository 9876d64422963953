/* They stay in sight as the setup scrolls, and move nothing when they come. */
.messages { position: sticky; bottom: 0.5rem; display: grid; gap: 0.3rem }

.messages > :global(*) {
  margin: 0;
  padding: 0.5rem 0.9rem;
  border: 2px solid var(--amber);
  border-radius: 0.8rem;
  background: var(--pale-amber);
  overflow-wrap: anywhere;
}

.sr-only :global(*) { height: 1px; margin: 0; padding: 0; border: 0 }
