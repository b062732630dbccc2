.magnet { display: flex; align-items: center; gap: 0.75rem; }
.magnet input { flex: 1; }
