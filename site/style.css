@import "stet/look";

@palette { color: #17705c; gray: warm }

:root { --mat: #1b453d; }

/* Each sheet's color, wherever it's shown. */
.thin_foam { --sheet: #f7f9fa; }
.thick_foam { --sheet: #bfe0f5; }
.foam_board { --sheet: #f6cfd6; }
.thin_balsa { --sheet: #f1d9a4; }
.thick_balsa { --sheet: #dfae66; }
.plywood { --sheet: #a9703f; }

/* Each verdict's color. */
.tone-pending, .tone-no_wing { --tone: var(--muted-foreground); }
.tone-unstable { --tone: light-dark(#b92a18, #ff8f7f); }
.tone-tail_heavy, .tone-nose_heavy, .tone-doubtful { --tone: light-dark(#925600, #f3bb5b); }
.tone-balanced { --tone: light-dark(#0f7040, #63dc9f); }

.caption {
  margin: 0 0 0.45rem;
  padding: 0;
  font-size: 0.72rem;
  font-weight: 700;
  letter-spacing: 0.06em;
  text-transform: uppercase;
  color: var(--muted-foreground);
}

@page { size: portrait; margin: 12mm; }

@media print {
  html, body { background: white; }
}
