.share { grid-column: 1 / -1; display: flex; align-items: center; gap: 0.4rem }
small { color: var(--gold); line-height: 1 }
.by-hand { grid-column: 1 / -1; font-size: 0.875rem }

/* One press selects the whole link. */
.by-hand span { display: block; color: var(--gold); overflow-wrap: anywhere; user-select: all }
