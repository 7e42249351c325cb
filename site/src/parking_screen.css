.signs { display: grid; grid-template-columns: 3fr 2fr; gap: 1rem }

.sign {
  display: flex;
  align-items: center;
  gap: 1.25em;
  padding: 1.4em 1.6em;
  border: 1px solid var(--tone-edge);
  border-radius: 1.1rem;
  background: var(--tone-fill);
  overflow-wrap: anywhere;
}

.sign :is(span, div, p) { margin: 0 }
.sign small { color: var(--muted-foreground) }
.sign h2 { font-size: 0.8rem; letter-spacing: 0.06em; text-transform: uppercase; opacity: 0.85 }
.sign strong { display: block; color: var(--tone-ink); font-size: 1.7em; line-height: 1.25 }
.sign:first-child strong { font-size: 2.75em; letter-spacing: -0.02em }

.sign-symbol {
  display: grid;
  flex: none;
  place-items: center;
  width: 1.7em;
  height: 1.7em;
  border: 2px solid;
  border-radius: 0.35em;
  color: var(--tone-ink);
  font-size: 2em;
  font-weight: 800;
}

.sign:first-child .sign-symbol { font-size: 3.2em }
.sign-symbol :global(svg) { width: 0.9em; height: 0.9em }

/* Today's space looks like the sign at a car park's gate. */
.sign:first-child:is(.is-own, .is-borrowed) {
  --tone-ink: white;
  border-color: transparent;
  outline: 2px solid #fffc;
  outline-offset: -9px;
  background: var(--sign-blue);
  color: white;
}

.calendar-bar { margin-top: 2rem }
.calendar { display: grid; grid-template-columns: repeat(5, minmax(0, 1fr)); gap: 0.6rem; padding: 0 }
.calendar.with-weekends { grid-template-columns: repeat(7, minmax(0, 1fr)) }

.week { display: flex; grid-column: 1 / -1; align-items: center; gap: 0.6rem }
.week:not(:first-child) { margin-top: 0.6rem }
.week h3 { margin: 0; font-size: 0.9rem }

.day {
  display: grid;
  grid-column: var(--weekday);
  grid-template: auto auto 1fr / minmax(0, 1fr);
  padding: 0.7rem 0.8rem;
  border: 1px solid var(--tone-edge);
  border-radius: var(--radius);
  background: var(--tone-fill);
  overflow-wrap: anywhere;
}

.day[aria-current] { outline: 2px solid var(--primary); outline-offset: -1px }
.day time { color: var(--muted-foreground); font-size: 0.8rem; font-weight: 600 }
.day strong { color: var(--tone-ink); font-size: 1.05rem }
.day small { color: var(--muted-foreground) }
.day:is(.is-free, .is-full) strong { color: var(--muted-foreground); font-weight: 500 }
.day.is-standby, .sign.is-standby { border-style: dashed }
.day.is-free small { color: var(--tone-ink); font-weight: 600 }
.day.is-free, .sign.is-free { border-color: var(--border); background: var(--card) }
.sign.is-free { --tone-ink: var(--foreground) }

.day :global(.choices) { display: grid; gap: 0.3rem; margin-top: 0.6rem }
.day.is-borrowed :global(.choices) { display: flex; flex-wrap: wrap }
.day :global(button) { flex: auto; border: 1px solid var(--tone-edge); background: var(--card) }
.day :global(button) { height: auto; padding-block: 0.1rem; white-space: normal }
.day :global(button:hover) { border-color: var(--tone-ink) }
.day.is-free :global(button) { background: var(--tone-fill); color: var(--tone-ink); font-weight: 600 }

@media (max-width: 52rem) {
  .signs, .calendar, .calendar.with-weekends { grid-template-columns: 1fr }
  .sign { font-size: 0.85rem }
  .sign:first-child strong { font-size: 2.2em }
  .sign:first-child .sign-symbol { font-size: 2.6em }
  .day { grid-column: 1; grid-template-columns: minmax(0, 1fr) auto; column-gap: 0.75rem }
  .day :global(.choices) { grid-area: 1 / 2 / 4; align-self: center; margin: 0 }
}
