.print-bar { display: flex; align-items: center; justify-content: center; gap: 1rem; padding: 1rem; }
p, h2, ul, ol { margin: 0; }
li { margin: 0; }

.summary { display: flex; flex-direction: column; gap: 3.5mm; }
.summary h2 { font-size: 20pt; overflow-wrap: anywhere; }
.outcome strong { color: var(--tone); }
ul { columns: 2; }

/* Close rows leave room on the sheet for a weigh-in's figures. */
.summary :global(.cuts td) { height: auto; padding-block: 1mm; }

.papers :global(.paper) {
  box-sizing: content-box;
  flex: none;
  width: 180mm;
  background: white;
  color: black;
  print-color-adjust: exact;
  --background: white;
}

@media screen {
  .templates { min-height: 100dvh; background: var(--muted); }
  .papers { display: flex; flex-wrap: wrap; align-items: start; justify-content: center; gap: 1rem; padding-bottom: 2rem; }
  .papers :global(.paper) { padding: 10mm; box-shadow: 0 2px 10px #0003; zoom: 0.78; }
}

@media screen and (width < 40rem) {
  .papers :global(.paper) { zoom: 0.45; }
}

@media print {
  .print-bar { display: none; }
  .papers :global(.paper + .paper) { break-before: page; }
}
