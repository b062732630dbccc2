.verdict { color: var(--kind); }
.objection, .plate-story { color: inherit; }
