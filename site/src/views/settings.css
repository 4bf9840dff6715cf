header { display: flex; align-items: center; justify-content: space-between; gap: 0.5rem; }
header button { flex: none; }
.settings { display: grid; grid-template-columns: repeat(auto-fit, minmax(min(13rem, 100%), 1fr)); align-items: start; gap: 0.6rem 1.5rem; }
.setting { display: grid; gap: 0.35rem; }
.setting > span { display: flex; align-items: center; gap: 0.3rem; font-size: 0.85rem; font-weight: 500; }
.ends { display: flex; align-items: center; gap: 0.5rem; }
input { width: 100%; min-width: 0; }
