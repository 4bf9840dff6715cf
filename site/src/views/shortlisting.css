#what-to-test {
  display: flex;
  flex-wrap: wrap;
  align-items: center;
  gap: 0.5rem 0.8rem;
  padding: 0.7rem 0.9rem;
  border-radius: var(--radius);
  background: var(--muted);
}

hgroup { flex: 1 1 12rem; gap: 0; min-width: 0; overflow-wrap: anywhere; }
ol { margin: 0; padding: 0; list-style: none; }

.ranked {
  display: grid;
  grid-template-columns: minmax(0, 22rem) minmax(0, 1fr) 16rem;
  align-items: center;
  gap: 0.4rem 1rem;
  margin: 0;
  padding-block: 0.7rem;
  border-top: 1px solid var(--border);
}

h3 { display: flex; flex-wrap: wrap; align-items: center; gap: 0.3rem 0.6rem; font-size: 1rem; }
.first { grid-column: 2 / -1; font-size: 0.85rem; }
.excess { font-variant-numeric: tabular-nums; }
.reasons { grid-column: 1 / -1; margin: 0; padding-inline-start: 2.1rem; list-style: none; font-size: 0.85rem; overflow-wrap: anywhere; }
.reasons li { margin: 0; }

@media (width < 56rem) {
  .ranked { grid-template-columns: minmax(0, 1fr); }
  .first { grid-column: auto; }
}
