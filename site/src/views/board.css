#board {
  display: block;
  width: 100%;
  outline-offset: -3px;
  background: var(--mat);
  cursor: crosshair;
  touch-action: none;
  user-select: none;
}

.brush, .cursor { fill: #ffb02033; stroke: #f59e0b; stroke-width: 0.16; pointer-events: none; }
#board.grabs { cursor: grab; }
#board:focus:not(:focus-visible) { outline: none; }

.frame { position: relative; overflow: hidden; border-radius: var(--radius); background: var(--mat); }

.flag {
  position: absolute;
  inset: 0.5rem auto auto 0.5rem;
  padding: 0.1rem 0.6rem;
  border-radius: 1rem;
  background: var(--tone);
  color: var(--background);
  font-size: 0.8rem;
  pointer-events: none;
}

.hint { display: flex; align-items: center; justify-content: space-between; gap: 1rem; margin-top: 0.4rem; }
.hint p { margin: 0; color: var(--muted-foreground); }
.hint button { flex: none; }

/* The zoom buttons stand in the margin, clear of the cells. */
.frame :global(div:has(> button)) { flex-direction: column; }

/* Under the brush the other parts fade, so that none hides the one that's being painted. */
#board :global(.part) { transition: opacity 0.2s; }

.painting-wing:has(.brush) :global(.part:not(.part-wing)),
.painting-tail:has(.brush) :global(.part:not(.part-tail)),
.painting-body:has(.brush) :global(.part:not(.part-body)) { opacity: 0.55; }
