@import "stet/look";

@palette { color: #0b6f8a; gray: cool }

:root {
  --radius: 8px;
  --well: light-dark(#e8edf1, #101417);
  --hatching: repeating-linear-gradient(135deg, #e5484d55 0 1.5px, transparent 1.5px 5px);

  /* A concept's color is one of these, a lightness and a chroma, with the concept's own hue. */
  --concept-tone: 0.54 0.13;
  --faded-tone: 0.56 0.02;
}

@media (prefers-color-scheme: dark) {
  :root { --concept-tone: 0.76 0.12; --faded-tone: 0.66 0.02; }
}

body { background: light-dark(#f4f7f9, #090c0e); }

main {
  display: flex;
  flex-direction: column;
  gap: 1rem;
  max-width: 84rem;
  margin-inline: auto;
  padding: 1.25rem clamp(0.75rem, 2vw, 2rem) 4rem;
}

.masthead { display: flex; flex-wrap: wrap; align-items: center; gap: 0.75rem; }
.masthead > svg { flex: none; width: 2.2rem; height: 2.2rem; color: var(--primary-text); }
.masthead hgroup { flex: 1 1 14rem; gap: 0; }
.masthead h1 { margin: 0; font-size: 1.4rem; }
.masthead p { margin: 0; }
.tools { display: flex; gap: 0.25rem; margin-inline-start: auto; }
.unreadable, .overtaken { display: flex; flex-wrap: wrap; align-items: center; gap: 0.5rem; }
.overtaken { position: sticky; top: 0.5rem; z-index: 5; }
.example-notice { margin: -0.3rem 0; font-size: 0.85rem; }

.overview { display: grid; grid-template-columns: repeat(auto-fit, minmax(min(32rem, 100%), 1fr)); gap: 1rem; }
.overview > .stack { display: flex; flex-direction: column; }

.panel {
  display: flex;
  flex-direction: column;
  gap: 0.7rem;
  min-width: 0;
  padding: 1rem 1.1rem;
  border: 1px solid var(--border);
  border-radius: calc(var(--radius) + 0.3rem);
  background: var(--card);
}

.panel :is(h2, h3, p) { margin: 0; }
.panel h2 { display: flex; flex-wrap: wrap; align-items: baseline; gap: 0 0.6rem; font-size: 0.95rem; }
.panel h2 small { color: var(--muted-foreground); font-size: 0.85rem; font-weight: 400; }

/* A card draws its own frame, so its row is bare, with the handle in the card's corner. */
.sortable-row { position: relative; padding: 0; border: 0; background: none; }
.sortable-handle { position: absolute; inset: 0.65rem 0.25rem auto auto; }
.sortable-row .concept > header { padding-right: 1.4rem; }

/* Notices move into an open dialog. The editor has its buttons at its foot, so they go beside it or along the top. */
@media (width >= 76rem) {
  dialog.editor :is(.toasts, #notices) { max-width: calc((100% - 50rem) / 2 - 2rem); }
  dialog.editor #notices { inset: auto auto 1rem 1rem; margin: 0; }
}

@media (width < 76rem) {
  /* The toasts' own limit is an inline style, which only !important overrides. */
  dialog.editor :is(.toasts, #notices) { max-height: 40dvh !important; overflow-y: auto; }
  dialog.editor .toasts { --toasts-inset: 1rem 1rem auto auto; }
  dialog.editor #notices { inset-block: 1rem auto; }
}
