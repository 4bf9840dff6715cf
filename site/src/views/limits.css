.limits { display: grid; grid-template-columns: repeat(4, minmax(0, 1fr)); gap: 0.6rem; }
label > span { display: flex; align-items: center; gap: 0.3rem; font-size: 0.85rem; }

@media (width < 34rem) {
  .limits { grid-template-columns: repeat(2, minmax(0, 1fr)); }
}
