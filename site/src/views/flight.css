svg { display: block; width: 100%; max-width: 24rem; }
.ground, .track { fill: none; stroke: currentColor; opacity: 0.45; }
.track { stroke-dasharray: 2 4; stroke-width: 1.5; stroke-linecap: round; }
.glider { fill: currentColor; offset-path: url(#flight-track); offset-distance: 90%; }

@media (prefers-reduced-motion: no-preference) {
  .glider { animation: fly 2.5s ease-out; }
}

@keyframes fly {
  from { offset-distance: 0%; }
}
