.stages { display: grid; grid-template-columns: repeat(3, minmax(0, 1fr)); gap: 1rem; }

.stage {
  display: flex;
  flex-direction: column;
  gap: 0.6rem;
  padding: 0.6rem;
  border-radius: calc(var(--radius) + 0.3rem);
  background: var(--well);
}

h2 { display: flex; align-items: center; gap: 0.5rem; margin: 0.2rem 0.4rem 0; font-size: 0.95rem; }

#dropped { grid-column: 1 / -1; }
.cards { flex: 1; min-height: 3rem; }
p { margin: 0 0.4rem; font-size: 0.85rem; }

@media (width < 62rem) {
  .stages { grid-template-columns: minmax(0, 1fr); }
}
