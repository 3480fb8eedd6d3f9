#board { display: block; width: 100%; background: var(--mat); }
