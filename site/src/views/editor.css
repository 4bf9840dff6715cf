.editor { --edge: 1.5rem; width: min(30rem, 100vw - 1rem); max-width: none; padding: 0; }
.editor:has(.trail) { width: min(50rem, 100vw - 1rem); }

/* Only the contents scroll, so the buttons stay in view, and never cover a field. */
.editor[open], form { display: flex; flex-direction: column; }
form { max-width: none; min-height: 0; gap: 0; }
.contents { display: grid; gap: 0.7rem; padding: var(--edge) var(--edge) 0.7rem; overflow-y: auto; scroll-padding-block: 2rem 5rem; }
footer { flex: none; margin: 0; padding: 0.75rem var(--edge); }
.closing { display: flex; gap: 0.5rem; margin-inline-start: auto; }
#obstacle { order: -1; flex-basis: 100%; }
#obstacle:empty { position: absolute; }

h2 { margin: 0; overflow-wrap: anywhere; }
.about { display: grid; grid-template-columns: minmax(0, 2fr) minmax(8rem, 1fr); align-items: start; gap: 0.7rem; }
.whole-row { grid-column: 1 / -1; }
.delete { flex: none; color: var(--destructive); }

.range {
  display: grid;
  grid-template-columns: 1fr 4.8rem auto 4.8rem;
  align-items: center;
  gap: 0.3rem 0.5rem;
  padding-top: 0.7rem;
  border-top: 1px solid var(--border);
}

.range input { width: 100%; min-width: 0; }
.measure { display: flex; align-items: center; gap: 0.35rem; font-weight: 500; }

/* A mistake is explained above the trail, so that it comes into view with its field. */
.trail { order: 1; grid-column: 1 / -1; margin: 0; padding: 0; font-size: 0.75rem; }
.trail li { display: grid; grid-template-columns: 4rem 1fr 6rem; align-items: center; gap: 0.5rem; margin: 0; }
.trail li:not(:last-child) { --concept-tone: var(--faded-tone); color: var(--muted-foreground); }

.clashes { display: grid; gap: 0.4rem; overflow-wrap: anywhere; }
.clashes :is(p, ul) { margin: 0; }

.effects { display: grid; gap: 0.4rem; padding: 0.7rem 0.9rem; border-radius: var(--radius); background: var(--muted); }
.effects :is(h3, h4) { margin: 0; font-size: 0.85rem; }
.effects p { display: flex; flex-wrap: wrap; align-items: center; gap: 0.5rem; margin: 0; }

@media (width < 30rem) {
  .editor { --edge: 0.9rem; }
  .closing, .closing button { flex: 1; }
}

@media (width >= 48rem) {
  .range:has(.trail) { grid-template-columns: 9rem 4.8rem auto 4.8rem 1fr; }
  .trail { order: 0; grid-column: auto; padding-inline-start: 1rem; }
}
