.help { width: 40rem; max-width: calc(100vw - 1.5rem) }
ul { display: grid; gap: 0.5rem; padding: 0; list-style: none }
@media (width > 52rem) {
  .help :global(dl.shortcuts) { display: grid; grid-template-columns: 1fr 1fr; column-gap: 2rem }
}
strong { color: var(--gold) }
