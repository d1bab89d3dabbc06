header { display: flex; flex-wrap: wrap; gap: 0.5rem 1.5rem; align-items: center; justify-content: space-between; }

.ledger :global(tr) { --row-background: var(--card); }
.ledger :global(thead th) { background: var(--card); }

/* A tablet has little room for eight columns, so they can close up and their words can wrap. Any
   narrower, and the rows are cards. */
@media (width > 48rem) {
  .ledger :global(tr > :not(:first-child)) { padding-inline-start: 0.75rem; }
  .ledger :global(tr > *) { padding-inline-end: 0; }
  .ledger :global(tr > :last-child) { padding-inline-start: 1.5rem; }
  .ledger :global(thead :is(th, th *)), .ledger :global(.badge) { white-space: normal; }
}
