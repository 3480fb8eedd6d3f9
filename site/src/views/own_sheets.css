.opener { width: 100%; margin-top: 0.35rem; }
.own-sheets { width: min(30rem, 96vw); max-width: none; }
header { display: flex; align-items: center; justify-content: space-between; }
h2 { margin: 0; }
.own-sheets :global(:is(td, th)) { padding-inline: 0.2rem; }
.own-sheets :global(td.wrap) { min-width: 0; }

.density { display: flex; align-items: center; gap: 0.35rem; min-width: 6.6rem; }
.density input { width: 3.7rem; min-height: 0; padding: 0.15rem 0.4rem; text-align: end; }

.offcut { display: grid; grid-template-columns: repeat(3, minmax(0, 1fr)); gap: 0.6rem; }
.offcut > :is(h3, .of, p, button) { grid-column: 1 / -1; margin: 0; }
.offcut input { width: 100%; }
