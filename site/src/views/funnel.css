#funnel { flex: 1; gap: 0.3rem; }

.steps {
  position: relative;
  display: grid;
  flex: 1;
  grid-template: auto minmax(5.5rem, 1fr) auto / repeat(4, minmax(0, 1fr));
  row-gap: 0.2rem;
}

svg { position: absolute; grid-area: 2 / 1 / 3 / -1; width: 100%; height: 100%; border-radius: var(--radius); }

.step { position: relative; display: grid; grid-row: 1 / 4; grid-template-rows: subgrid; text-align: center; }
.step + .step { border-left: 2px solid var(--card); }
.inside, .out { display: flex; flex-wrap: wrap; place-content: center; align-items: center; gap: 0.25rem; }
.inside { padding: 1.2rem 0.2rem; }
.out { --concept-tone: var(--faded-tone); align-content: start; }
button { display: flex; width: auto; padding: 0; border-radius: 1rem; }
