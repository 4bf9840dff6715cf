.concept {
  display: grid;
  flex: 1;
  gap: 0.5rem;
  min-width: 0;
  padding: 0.85rem 1rem;
  border: 1px solid var(--border);
  border-radius: var(--radius);
  background: var(--card);
  box-shadow: 0 1px 2px #0000000f;
}

.concept[data-verdict="ready"] { border-color: var(--success-mark); }

.concept:is([data-verdict="beaten"], [data-verdict="misses"], [data-verdict="dropped"]) {
  --concept-tone: var(--faded-tone);
  border: 1px dashed var(--input);
  background: var(--muted);
  box-shadow: none;
}

header, footer, .buttons { display: flex; flex-wrap: wrap; align-items: center; gap: 0.4rem; }
header { justify-content: space-between; }
footer { justify-content: end; }
h3 { display: flex; margin: 0; font-size: 1rem; }
.note { margin: 0; font-size: 0.85rem; overflow-wrap: anywhere; }

dl {
  display: grid;
  grid-template-columns: auto 1fr 6rem;
  align-items: center;
  gap: 0.25rem 0.6rem;
  margin: 0;
  font-size: 0.82rem;
}

dd { margin: 0; }
.figure { text-align: end; font-variant-numeric: tabular-nums; }
ul, li { margin: 0; padding: 0; list-style: none; }
.findings { flex: 1 1 10rem; font-size: 0.85rem; overflow-wrap: anywhere; }
