label { display: flex; align-items: center; justify-content: space-between; margin-top: 0.3rem; }
input, select { width: 6rem; min-height: 0; padding-block: 0.2rem; }
.ends { display: flex; justify-content: space-between; margin: 0; font-size: 0.78rem; color: var(--muted-foreground); }
