#board {
  display: block;
  width: 100%;
  border-radius: var(--radius);
  background: var(--mat);
  cursor: crosshair;
  touch-action: none;
  user-select: none;
}

.brush { fill: #ffb02033; stroke: #f59e0b; stroke-width: 0.16; pointer-events: none; }
