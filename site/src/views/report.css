.verdict {
  padding: 0.9rem 1rem 0.7rem;
  border-radius: var(--radius);
  color: var(--tone);
  background: color-mix(in oklab, var(--tone) 11%, var(--card));
}

.verdict h2 { display: flex; align-items: center; gap: 0.5rem; font-size: 1.4rem; color: inherit; }
.verdict p { margin: 0.25rem 0 0; min-height: 2lh; color: var(--foreground); }

.basis { width: fit-content; margin: 0 0 0.4rem; }
.figures { display: grid; grid-template-columns: repeat(auto-fill, minmax(8rem, 1fr)); gap: 0.55rem 1rem; margin: 0; }
dt { font-size: 0.78rem; font-weight: 400; color: var(--muted-foreground); }
dd { margin: 0; font-size: 1rem; font-weight: 600; font-variant-numeric: tabular-nums; }

.caution { display: flex; gap: 0.5rem; margin: 0; color: light-dark(#925600, #f3bb5b); }
.caution :global(svg) { flex: none; margin-top: 0.15rem; }
