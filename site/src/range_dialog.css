.segmented { width: 100% }
.segmented button { flex: 1 }
.date-range { display: grid; grid-template-columns: 1fr 1fr; gap: 1rem }
.weekdays { display: grid; grid-template-columns: repeat(7, 1fr); gap: 0.3rem }

.weekdays label {
  display: flex;
  flex-direction: column-reverse;
  align-items: center;
  gap: 0.25rem;
  padding-block: 0.4rem 0.55rem;
  border-radius: var(--radius);
  background: var(--muted);
}
