.range { display: flex; flex: 0 1 28rem; flex-wrap: wrap; gap: 0.25rem 0.75rem; align-items: center; }
.range > span { min-width: 12.5rem; font-variant-numeric: tabular-nums; }
.range > :global(div) { flex: 1 1 12rem; }
