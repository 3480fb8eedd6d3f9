.bench {
  display: grid;
  grid-template:
    "tools board results" auto
    "tools lists results" 1fr
    / 13rem minmax(0, 1fr) 19rem;
  align-items: start;
  gap: 1rem 1.1rem;
  max-width: 110rem;
  margin-inline: auto;
  padding: 1rem;
}

.table-top { grid-area: board; }
.results { grid-area: results; display: grid; gap: 1.25rem; outline: none; }
.toolbox { grid-area: tools; display: grid; grid-template-columns: minmax(0, 1fr); gap: 1.1rem; }
.lists { grid-area: lists; display: grid; grid-template-columns: minmax(0, 1fr); gap: 1.5rem; }
.screen { margin: 0; padding: 0; }

@media (width < 68rem) {
  .bench { grid-template: "tools board" auto "tools results" auto "lists lists" 1fr / 13rem minmax(0, 1fr); }
}

@media (width < 44rem) {
  .bench { grid-template: "board" "results" "tools" "lists" / minmax(0, 1fr); padding: 0.6rem; }
}

/* On an upright phone the mat stays in sight, and the controls scroll under it. */
@media (width < 44rem) and (height > 36rem) {
  .bench { display: flex; flex-direction: column; align-items: stretch; padding-top: 0; }
  .table-top { position: sticky; top: 0; z-index: 5; order: -2; padding-block: 0.5rem; background: var(--background); }
  .results { order: -1; }

  /* So a control that gets the focus is scrolled clear of the mat, which is 68% as tall as it's wide,
     and of its hint. In a short window, that still leaves room for one control. */
  :global(html):has(:is(.results, .toolbox, .lists) :global(:focus)) {
    scroll-padding-top: min(68vw + 6.5rem, 100dvh - 3.25rem);
  }
}
