.material { fill: var(--sheet); stroke: #0003; stroke-width: 0.05; }
.edge { fill: none; stroke: #14201d; stroke-width: 0.12; stroke-linejoin: round; }

/* The wing shows faintly through the body that lies over it. */
.part-body { opacity: 0.9; }
