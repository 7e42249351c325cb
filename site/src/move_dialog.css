.stack > :is(h2, p, footer) { margin: 0 }
footer { text-align: end }

/* There can be 90 of these, so they scroll and leave the warning in view. */
.free-days {
  display: grid;
  grid-template-columns: repeat(auto-fill, minmax(8rem, 1fr));
  gap: 0.5rem;
  max-height: 45dvh;
  padding: 0.25rem;
  margin: -0.25rem;
  overflow-y: auto;
}

.free-days button { display: grid; gap: 0; height: auto; padding-block: 0.5rem }
.free-days small { color: var(--muted-foreground); font-weight: 400 }
.free-days button:disabled { border: 1px dashed var(--border); background: none; color: var(--muted-foreground); opacity: 1 }
