.unreadable { display: flex; flex-wrap: wrap; align-items: center; gap: 0.5rem; margin: 0.6rem 1rem; }
p { flex: 1 1 18rem; margin: 0; }

@media print {
  .notices { display: none; }
}
