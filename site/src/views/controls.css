.magnet { display: flex; align-items: center; gap: 0.75rem; }
.magnet input { flex: 1; }

/* A second finger can drag a slider, though it can't click a button. */
.untouchable input { pointer-events: none; }

.buttons { display: flex; gap: 0.5rem; }
.buttons button { flex: 1; padding-inline: 0.4rem; }
