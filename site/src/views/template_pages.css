header, footer { display: flex; align-items: center; justify-content: space-between; gap: 5mm; height: 12mm; }
h3, p { margin: 0; }
.stamp, .doubts { padding: 0.5mm 2mm; border: 0.5mm solid; color: var(--tone); }
.doubts { margin-bottom: 1.5mm; font-size: 10pt; font-weight: 700; }

.tile { display: block; width: 180mm; max-width: none; height: 215mm; overflow: hidden; }
.tile text { font-size: 3.4px; fill: black; }
.join { fill: none; stroke: #999; stroke-width: 0.2; stroke-dasharray: 3 2; }
.neighbor { fill: none; stroke: #777; stroke-dasharray: 1 4; vector-effect: non-scaling-stroke; }
.item-mark path { stroke: black; stroke-width: 0.3; }
.balance-mark rect { fill: #22d37c; opacity: 0.2; }
.balance-mark line { stroke: #0f7040; stroke-width: 0.3; }

/* Pale tints spare the printer's ink. */
.tile :global(.material) { fill: color-mix(in srgb, var(--sheet) 35%, white); stroke: black; stroke-width: 1px; vector-effect: non-scaling-stroke; }
.tile :global(.edge) { stroke-width: 2px; vector-effect: non-scaling-stroke; }

footer p { display: flex; flex-wrap: wrap; gap: 1mm 2mm; font-size: 8pt; }
.key { padding: 0 2mm; border: 1px solid #999; background: color-mix(in srgb, var(--sheet) 35%, white); }
.ruler { flex: none; width: 50mm; border: 1px solid black; border-top: none; font-size: 8pt; text-align: center; }
