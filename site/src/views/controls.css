.magnet { display: flex; align-items: center; gap: 0.75rem; }
.magnet input { flex: 1; }
.buttons { display: flex; gap: 0.5rem; }
.buttons button { flex: 1; padding-inline: 0.4rem; }
