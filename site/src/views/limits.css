.limits { display: grid; grid-template-columns: repeat(auto-fit, minmax(7.5rem, 1fr)); gap: 0.6rem; }
label > span { display: flex; align-items: center; gap: 0.3rem; font-size: 0.85rem; }
input { width: 100%; min-width: 0; }
