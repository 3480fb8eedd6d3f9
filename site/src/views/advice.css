.advice { display: grid; gap: 0.5rem; }
.fix { display: flex; align-items: center; justify-content: space-between; gap: 0.75rem; }
.fix button { flex: none; min-width: 5.2rem; }
p { margin: 0; color: var(--muted-foreground); }
strong { display: block; font-size: 1rem; color: var(--foreground); }
.lean { font-size: inherit; color: var(--tone); }
