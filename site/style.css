@import "stet/look";

@palette { color: #17705c; gray: warm }

:root { --mat: #1b453d; }

/* Each sheet's color, wherever it's shown. */
.thin_foam { --sheet: #f7f9fa; }
.thick_foam { --sheet: #bfe0f5; }
.foam_board { --sheet: #f6cfd6; }
.thin_balsa { --sheet: #f1d9a4; }
.thick_balsa { --sheet: #dfae66; }
.plywood { --sheet: #a9703f; }
