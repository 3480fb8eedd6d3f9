.help { width: min(38rem, 94vw); max-width: none; }
header { display: flex; align-items: center; justify-content: space-between; }
h2 { margin: 0; }
