.result { container-type: inline-size; }
p { margin: 0; }

.figure { display: grid; }

/* Plates that are far apart can make a very long range, which is set smaller. */
.figure strong {
  font-size: min(2.25rem, 10.5cqi, 170cqi / var(--characters, 1));
  font-variant-numeric: tabular-nums;
  line-height: 1.2;
  letter-spacing: -0.02em;
  white-space: nowrap;
}

.figure small { font-size: 0.875rem; color: var(--muted-foreground); }
.doubt { display: flex; flex-wrap: wrap; gap: 0.25rem 0.5rem; align-items: center; margin-top: 0.625rem; }

.standings { display: grid; gap: 0; margin: 0; }

.standings div {
  display: flex;
  gap: 1rem;
  justify-content: space-between;
  padding-block: 0.3125rem;
  border-top: 1px solid var(--border);
}

.standings dt { font: inherit; color: var(--muted-foreground); }
.standings dd { margin: 0; text-align: end; }

.target { display: grid; gap: 0.25rem; margin-top: auto; font-weight: 600; }
.segmented { display: flex; width: 100%; }
.segmented button { flex: 1; }
