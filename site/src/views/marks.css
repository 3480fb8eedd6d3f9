.marks { pointer-events: none; }

text {
  font-size: 1.45px;
  font-weight: 600;
  paint-order: stroke;
  stroke: var(--mat);
  stroke-width: 0.4;
}

.range rect { fill: #22d37c; opacity: 0.55; }
.range text { fill: #7df0b4; }
.neutral line { stroke: #ff6a55; stroke-width: 0.18; stroke-dasharray: 0.8 0.5; }
.neutral path { fill: #ff6a55; stroke: #14201d; stroke-width: 0.1; }
.neutral text { fill: #ffab9e; }
.actual line { stroke: white; stroke-width: 0.14; }
.actual .halo { stroke: #14201d; stroke-width: 0.34; }
.actual text { fill: white; text-anchor: end; }

@media (width < 40rem) {
  text { font-size: 2.5px; }
}
