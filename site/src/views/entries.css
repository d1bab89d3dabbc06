header { display: flex; flex-wrap: wrap; gap: 0.5rem 1.5rem; align-items: center; justify-content: space-between; }
p { margin: 0; }
footer { display: flex; flex-wrap: wrap; gap: 0.5rem 1rem; align-items: center; }

.entries :global(tr) { --row-background: var(--card); }
.entries :global(thead th) { background: var(--card); }
.entries :global(tbody :is(th, td)) { vertical-align: baseline; }

/* The table would cut off the focus ring of a plate's letter. */
strong { margin-inline-start: 2px; outline-offset: 0; }

.field { display: grid; gap: 0.125rem; }
.problem { color: var(--muted-foreground); }
.problem.bad { color: var(--destructive); }
.problem:empty { display: none; }
