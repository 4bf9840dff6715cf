#next-test {
  --concept-tone: 0.78 0.12;
  --secondary: #ffffff1f;
  border-color: #ffffff1f;
  background: radial-gradient(40rem 16rem at 100% 0, #14566b, transparent), #0c2530;
  color: var(--foreground);
  overflow-wrap: anywhere;
}

header, footer, .pager { display: flex; align-items: center; justify-content: space-between; gap: 0.5rem; }
footer { margin-top: auto; }
footer button { flex: none; }
#next-test h2 { align-items: center; gap: 0.4rem; color: #8fdcf2; }
h3 { display: flex; align-items: center; gap: 0.6rem; font-size: 1.35rem; }
.conclusion { font-size: 1.2rem; }

ul { display: grid; gap: 0.4rem; margin: 0; padding: 0; }
li { display: grid; grid-template-columns: minmax(0, 5fr) minmax(0, 3fr) 2.8rem; align-items: center; gap: 0.6rem; margin: 0; }
.chance { text-align: end; white-space: nowrap; }
