.choices { display: flex; gap: 2px; padding: 2px; border-radius: var(--radius); background: var(--muted); }
.choices button { flex: 1; padding: 0.4rem 0; text-align: center; font-weight: 600; }
.tools button { display: grid; justify-items: center; gap: 0.15rem; font-size: 0.68rem; }
.tools :global(svg) { width: 1.1rem; height: 1.1rem; }

.plain { border-radius: calc(var(--radius) - 2px); }
.plain:hover { background: var(--accent); }
.plain[aria-pressed="true"] { background: var(--primary); color: var(--primary-foreground); }

.width { display: flex; align-items: center; gap: 0.5rem; margin-top: 0.5rem; white-space: nowrap; }
.width input { flex: 1; min-width: 0; }
.width span { min-width: 3.2rem; text-align: end; font-weight: 400; }

.stock { display: grid; gap: 1px; }
.stock button { display: flex; align-items: center; gap: 0.45rem; padding: 0.35rem 0.4rem; font-size: 0.82rem; white-space: nowrap; }
.stock small { margin-inline-start: auto; text-align: end; white-space: normal; font-size: 0.68rem; color: inherit; opacity: 0.8; }
.swatch { flex: none; width: 1.1rem; height: 1.1rem; border: 1px solid #0005; border-radius: 4px; background: var(--sheet); }
.remake { width: 100%; margin-top: 0.45rem; }
