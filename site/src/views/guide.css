header { display: flex; align-items: baseline; justify-content: space-between; }
ul { display: grid; gap: 0.4rem; margin: 0.5rem 0 0; padding: 0; }
li { display: flex; align-items: center; gap: 0.6rem; margin: 0; line-height: 1.3; }
li div { flex: 1; }
li.named { color: var(--kind); }
small, .charge, .remark, .score { color: var(--muted-foreground); font-size: 0.75rem; }
small { display: block; }
.sketch { flex: none; width: 48px; height: 32px; fill: none; stroke: currentColor; stroke-linecap: round; }
.kind-proton .sketch { stroke-width: 2.4; }
.kind-alpha .sketch { stroke-width: 5; }
.guide .progress { margin-top: 0.5rem; font-size: 0.75rem; }
