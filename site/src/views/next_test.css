#next-test {
  --concept-tone: 0.78 0.12;
  --muted-foreground: #b5c9d1;
  --primary: #8fdcf2;
  --primary-hover: #bdecf9;
  --primary-foreground: #0c2530;
  --secondary: #ffffff1f;
  border-color: #ffffff1f;
  background: radial-gradient(40rem 16rem at 100% 0, #14566b, transparent), #0c2530;
  color: var(--foreground);
  overflow-wrap: anywhere;
}

header, footer, .pager { display: flex; align-items: center; justify-content: space-between; gap: 0.5rem; }
footer { margin-top: auto; }
footer button { flex: none; }
#next-test h2 { align-items: center; gap: 0.4rem; color: var(--primary); }
h3 { display: flex; align-items: center; gap: 0.6rem; font-size: 1.35rem; }
.conclusion { font-size: 1.2rem; }

/* The slider shares a column with the bars, so its thumb points at the results that it lights. */
.what-if { display: grid; grid-template-columns: minmax(0, 3fr) minmax(0, 2fr) 2.6rem; gap: 0.45rem 0.7rem; margin-block: auto; }
ul, li { display: grid; grid-column: 1 / -1; grid-template-columns: subgrid; align-items: center; margin: 0; padding: 0; }
ul { row-gap: 0.25rem; }
li { padding: 0.3rem 0.5rem; border-radius: var(--radius); color: var(--muted-foreground); }
.lit { background: #8fdcf22b; color: var(--foreground); }
.chance { justify-self: end; white-space: nowrap; }
.supposing { padding-inline-start: 0.5rem; }
.supposing b { color: var(--primary); }
.slider { display: flex; flex-wrap: wrap; align-content: start; justify-content: space-between; margin-inline: -0.5rem; }
.slider input { width: 100%; height: 1.3rem; min-height: 0; margin: 0; accent-color: var(--primary); }
