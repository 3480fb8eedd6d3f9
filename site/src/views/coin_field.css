label { display: flex; align-items: center; justify-content: space-between; }
input { width: 6rem; min-height: 0; padding-block: 0.2rem; text-align: end; }
