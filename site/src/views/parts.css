.token {
  display: inline-grid;
  flex: none;
  place-items: center;
  min-width: 1.6rem;
  height: 1.6rem;
  border-radius: 1rem;
  background: oklch(var(--concept-tone) var(--hue));
  color: var(--card);
  font-size: 0.8rem;
  font-weight: 700;
}

.named { display: inline-flex; align-items: center; gap: 0.5rem; min-width: 0; }
.name { font-weight: 600; overflow-wrap: anywhere; }

.track { position: relative; height: 0.9rem; border-radius: 3px; background: var(--secondary); }

.bar {
  position: absolute;
  inset-block: 0.2rem;
  min-width: 3px;
  border-radius: 2px;
  background: oklch(var(--concept-tone) var(--hue));
}

.over-limit {
  position: absolute;
  inset: 0;
  border-left: 1.5px solid var(--destructive);
  background: var(--hatching);
}

.level { position: absolute; inset-block: -0.2rem; border-left: 1.5px solid var(--foreground); }

/* A mark is outlined or solid, so that it isn't taken for a verdict. */
.mark { background: none; box-shadow: inset 0 0 0 1px currentColor; color: var(--muted-foreground); }
.mark[data-mark="undecided"] { color: var(--primary-text); }
.mark[data-mark="shortlisted"] { background: var(--primary); box-shadow: none; color: var(--primary-foreground); }

@media (prefers-reduced-motion: no-preference) {
  .bar, .over-limit { transition: left 0.25s, width 0.25s; }
}
