.updates { display: grid; gap: 0.75rem; padding: 0 }
.update { display: flex; align-items: start; justify-content: space-between; gap: 1rem }
.update:has(.badge) { border-color: var(--primary) }
.update > div { display: grid; gap: 0.35rem }
.update p { display: flex; gap: 0.6rem; margin: 0 }
.update p :global(svg) { flex: none; width: 1.2rem; height: 1.2rem; color: var(--primary-text) }
.update small { margin-inline-start: 1.8rem; color: var(--muted-foreground) }
