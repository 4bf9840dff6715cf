header { display: flex; flex-wrap: wrap; align-items: center; justify-content: space-between; gap: 0.5rem; }
select { width: 14rem; }

.matchup {
  display: grid;
  grid-template-columns: repeat(4, minmax(0, 1fr));
  gap: 0.5rem;
  padding-block: 0.9rem 0.3rem;
  border-top: 1px solid var(--border);
}

.story, h3, .trade-off p { display: flex; flex-wrap: wrap; align-items: center; gap: 0.3rem 0.6rem; }
.story { grid-column: 1 / -1; justify-content: space-between; overflow-wrap: anywhere; }
h3 { font-size: 1rem; font-weight: 400; }

.comparison {
  display: grid;
  grid-template-columns: auto 1fr auto;
  align-items: center;
  gap: 0.25rem 0.5rem;
  padding: 0.55rem 0.7rem;
  border: 1px solid var(--border);
  border-radius: var(--radius);
  font-size: 0.8rem;
}

.comparison:not(.open) { --concept-tone: var(--faded-tone); color: var(--muted-foreground); }
.key { border-color: var(--warning-mark); background: var(--warning-soft); --secondary: var(--card); }
.open small { color: var(--warning); font-weight: 600; }
h4 { display: flex; grid-column: 1 / -1; align-items: center; gap: 0.3rem; margin: 0; font-size: 0.85rem; }
h4 small { margin-inline-start: auto; font-size: 0.78rem; font-weight: 400; }
.figure { text-align: end; }
.trade-off { display: grid; grid-template-columns: repeat(auto-fit, minmax(min(18rem, 100%), 1fr)); gap: 0.4rem; }

@media (width < 70rem) {
  .matchup { grid-template-columns: repeat(2, minmax(0, 1fr)); }
}

@media (width < 36rem) {
  .matchup { grid-template-columns: minmax(0, 1fr); }
}
