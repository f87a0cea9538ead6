.chooser { width: 56rem; max-width: calc(100vw - 1.5rem) }
.sections { display: grid; gap: 1.5rem }
.caves { display: grid; align-content: start; grid-template-columns: repeat(4, 1fr); gap: 0.75rem }

.caves button {
  display: grid;
  align-content: start;
  justify-content: stretch;
  gap: 0;
  padding: 0 0 0.5rem;
  overflow: hidden;
  border: 1px solid #ffffff1f;
  border-radius: 0.6rem;
  background: var(--night);
  text-align: center;
}

.caves button:is(:hover, [aria-current="true"]) { border-color: var(--gold) }
canvas { width: 100%; aspect-ratio: 10 / 7; margin-bottom: 0.4rem }
small { color: var(--muted-foreground) }
small.won { color: var(--gold) }

/* Where there's room, the wild caves stand beside the twelve and not beneath them. */
@media (width > 68rem) {
  .chooser { width: 74rem }
  .sections { grid-template-columns: 1fr 16.5rem }
}

@media (max-width: 44rem) {
  .caves { grid-template-columns: 1fr 1fr }
}
