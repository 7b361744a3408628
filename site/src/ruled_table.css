/* The rows and cells are data_table's elements, so their selectors are global. */
.ledger { border: 0; border-radius: 0; background: none; box-shadow: none; }
.ledger :global(table) { font-size: 0.98rem; background: none; }
.ledger :global(tr) { --row-background: transparent; }
.ledger :global(:is(th, td)) { height: auto; padding: 0.25rem 0.35rem; border-color: var(--rule); }
.ledger :global(th) { background: none; color: var(--faded-ink); font-size: 0.78rem; font-weight: 400; letter-spacing: 0.1em; text-transform: uppercase; }

@media (max-width: 40rem) {
  .ledger :global(th) { letter-spacing: 0; }
}
