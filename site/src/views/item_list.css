.items { outline: none; }
.add { display: flex; flex-wrap: wrap; gap: 0.35rem; margin-bottom: 0.5rem; }
.name { display: flex; align-items: center; gap: 0.5rem; }
input { width: 4.5rem; min-height: 0; padding-block: 0.15rem; text-align: end; }
