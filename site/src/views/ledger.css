header { display: flex; flex-wrap: wrap; gap: 0.5rem 1.5rem; align-items: center; justify-content: space-between; }

.range { display: flex; flex: 0 1 28rem; flex-wrap: wrap; gap: 0.25rem 0.75rem; align-items: center; }
.range > span { min-width: 12.5rem; font-variant-numeric: tabular-nums; }
.range > :global(div) { flex: 1 1 12rem; }

.ledger :global(tr) { --row-background: var(--card); }
.ledger :global(thead th) { background: var(--card); }
