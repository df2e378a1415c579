.bottles {
  display: grid;
  grid-template: auto minmax(0, 1fr) / minmax(0, 1fr);
  gap: 0.5rem;
  height: 100%;
  padding-block: 0.6rem;
}

/* A table reaches into its parent's padding by default, and the panel has none. */
.ledger { max-height: min(100%, 80dvh); margin-inline: 0; padding-inline: 0 }
.ledger :global(tr) { height: 2rem; --row-background: var(--paper) }
.ledger :global(:is(td, th)) { height: 2rem; padding: 0.3rem 0.4rem; font-size: 0.8rem }
.ledger :global(th) { white-space: nowrap }
.ledger :global(td) { white-space: pre-wrap; overflow-wrap: anywhere }
.ledger :global(td:first-child) { white-space: nowrap }

@media (width < 60rem) {
  .ledger { max-height: 20rem }
}
