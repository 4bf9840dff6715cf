header, .axes, li { display: flex; align-items: center; justify-content: space-between; gap: 0.5rem; }
header { flex-wrap: wrap; }
select { min-width: 0; }
.map { display: flex; flex-wrap: wrap; gap: 0 2rem; }
ul { flex: 1 1 20rem; margin: 0; padding: 0; }
li { margin: 0; padding: 0.4rem 0.5rem; border-radius: var(--radius); }
li:hover { background: var(--muted); }
.out { --concept-tone: var(--faded-tone); }

.plot {
  position: relative;
  flex: 99 1 28rem;
  height: min(28rem, 90vw);
  margin: 0.5rem 0.5rem 2rem 3.2rem;
  border: solid var(--input);
  border-width: 0 0 1px 1px;
}

.plot > *, .plot span { position: absolute; white-space: nowrap; }
.x-tick, .y-tick { color: var(--muted-foreground); font-size: 0.75rem; }
.x-tick { inset-block: 0; border-left: 1px solid var(--border); }
.y-tick { inset-inline: 0; border-bottom: 1px solid var(--border); }
.x-tick span { top: 100%; translate: -50% 0.3rem; }
.y-tick span { right: 100%; translate: -0.4rem -50%; }

.x-limit, .y-limit { inset: 0; border: 0 solid var(--destructive); background: var(--hatching); opacity: 0.45; }
.x-limit { border-left-width: 2px; }
.y-limit { border-bottom-width: 2px; }

.region {
  min-width: 5px;
  min-height: 5px;
  padding: 0;
  border: 2px solid;
  border-radius: 3px;
  background: oklch(var(--concept-tone) var(--hue) / 18%);
  color: oklch(var(--concept-tone) var(--hue));
  font-weight: 700;
}

.region.out { border-style: dashed; }
.region:is(.lit, :hover, :focus-visible) { background: oklch(var(--concept-tone) var(--hue) / 55%); }
.region span { top: -0.3rem; right: calc(100% + 0.35rem); }
