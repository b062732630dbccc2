.notebook { display: flex; flex: none; flex-direction: column; gap: 0.6rem; padding: 0.9rem; border-radius: 10px; background: #171e29; }
.figures { display: grid; align-items: baseline; grid-template-columns: auto 1fr; gap: 0.3rem 0.7rem; margin: 0; }
dt { color: var(--muted-foreground); }
dd { margin: 0; color: #ffcb70; font-variant-numeric: tabular-nums; }
small { display: block; color: var(--muted-foreground); font-size: 0.72rem; }
ul { margin: 0; padding-left: 1.1rem; color: var(--muted-foreground); }
