.share { display: grid; align-self: start; gap: 0.1rem; text-align: center }
small { min-height: 1lh; color: var(--gold) }
.by-hand { grid-column: 1 / -1; font-size: 0.875rem }

/* One press selects the whole link. */
.by-hand span { display: block; color: var(--gold); overflow-wrap: anywhere; user-select: all }
