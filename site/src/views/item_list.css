.items { outline: none; }
.add { display: flex; flex-wrap: wrap; gap: 0.35rem; margin-bottom: 0.5rem; }
.name { display: flex; align-items: center; gap: 0.5rem; }
input { width: 4.5rem; min-height: 0; padding-block: 0.15rem; text-align: end; }

/* On a phone, the place wraps as far as it must to keep the Remove buttons in sight. */
@media (width < 44rem) {
  .items :global(:is(td, th)) { padding-inline: 0.2rem; }
  .items :global(td.wrap) { min-width: 0; }
  .name { padding-inline-end: 0.35rem; }
}
