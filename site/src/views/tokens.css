.face { font-size: 16px; color: white; --face: #475569; }
.face rect { fill: var(--face); stroke: white; stroke-width: 1; }
.kind-battery { --face: #2563c9; }
.kind-ballast { --face: #7c3fb5; }

.suggested { pointer-events: none; }
.suggested .face rect { fill-opacity: 0.45; stroke-dasharray: 3 2.5; stroke-width: 1.5; }
.suggested text { fill: white; font-size: 1.6px; font-style: italic; paint-order: stroke; stroke: var(--mat); stroke-width: 0.45; }
.suggested .left { text-anchor: end; }

@media (width < 40rem) {
  .suggested text { font-size: 2.6px; }
}
