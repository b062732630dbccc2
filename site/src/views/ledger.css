.ledger { margin-top: auto; }
.shares { display: flex; gap: 2px; height: 5px; }
.shares span { background: currentColor; border-radius: 2px; }
dl { display: grid; grid-template-columns: repeat(4, 1fr); gap: 0; margin: 0.4rem 0 0; font-size: 0.75rem; }
dl div { display: block; }
dt { color: inherit; font-size: inherit; }
dd { margin: 0; color: var(--muted-foreground); font-variant-numeric: tabular-nums; }
.vapor { color: #7fa3d1; }
.droplets { color: #fff; }
.pool { color: #45c2c9; }
