.top-bar {
  display: flex;
  flex-wrap: wrap;
  align-items: center;
  gap: 0.4rem 1.5rem;
  padding: 0.5rem 1rem;
  border-bottom: 1px solid var(--border);
}

h1 { margin: 0; display: flex; align-items: center; gap: 0.55rem; font-size: 1.1rem; }
h1 svg { width: 1.5rem; }
.actions { display: flex; align-items: center; gap: 0.25rem; margin-inline-start: auto; }

@media print {
  .top-bar { display: none; }
}
