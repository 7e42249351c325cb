.segmented button { flex: 1 }
.segmented { width: 100% }
.date-range { display: grid; grid-template-columns: 1fr 1fr; gap: 1rem }
.weekdays { display: flex; flex-wrap: wrap; gap: 0.5rem 0.8rem }
.weekdays label { gap: 0.3rem }
