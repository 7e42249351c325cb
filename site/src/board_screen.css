.board { display: grid; grid-template-columns: minmax(0, 1fr) 17rem; align-items: start; gap: 1.25rem; margin-top: 1.75rem }
.day-picker { flex-wrap: nowrap }
.day-picker select { width: 9.5rem }

/* The spaces are drawn as painted bays on asphalt, in light mode and dark. */
.lot {
  display: grid;
  grid-template-columns: repeat(auto-fill, minmax(8rem, 1fr));
  gap: 1.5rem 3px;
  padding: 1.5rem;
  border-radius: 1.1rem;
  background: #2a303c;
  color: white;
  print-color-adjust: exact;
}

.bay {
  display: grid;
  align-content: start;
  justify-items: center;
  margin-inline: -3px;
  padding: 0.6rem 0.5rem 0.9rem;
  border: solid #d5d9e0;
  border-width: 3px 3px 0;
  text-align: center;
  overflow-wrap: anywhere;
}

.bay b { font-size: 1.25rem; letter-spacing: 0.04em }
.bay small { color: #c9d0dc }
.bay :global(svg) { width: 2.75rem; height: 2.75rem; margin-block: 0.4rem; color: var(--car); stroke-width: 1.5 }
.bay.holder { --car: #aab3c3 }
.bay.borrowed { --car: #8fb2ff }
.bay.free { --car: #7fe0a8; background: #1f4435 }
.bay.mine { --car: white; background: var(--sign-blue) }
.bay.mine small { color: white }

@media (max-width: 52rem) {
  .board { grid-template-columns: 1fr }
  .lot { grid-template-columns: repeat(auto-fill, minmax(6rem, 1fr)); padding: 1.1rem }
}
