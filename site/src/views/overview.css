.overview { flex: none; width: 100%; height: 62mm; }
text { font-size: 3.1px; }
.name { font-weight: 700; }

/* The band's edges still show when it's narrow, or printed in gray. */
.aim rect { fill: #22d37c66; stroke: #0f7040; stroke-width: 0.15; }
.aim text { fill: #0f7040; text-anchor: end; }
.actual line { stroke: #14201d; stroke-width: 0.25; }
