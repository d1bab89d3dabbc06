header { display: flex; align-items: center; justify-content: space-between; }

ol, ul { display: grid; margin: 0; padding-inline-start: 1.25rem; }
li { margin: 0; }

ol { gap: 0.625rem; }
ol li::marker { font-weight: 700; color: var(--primary-text); }
.title, .sum { display: block; }
.title { color: var(--muted-foreground); }
.sum { font-size: 1rem; font-variant-numeric: tabular-nums; }
.sum strong { display: inline-block; }

ul {
  gap: 0.125rem;
  padding-top: 0.625rem;
  border-top: 1px solid var(--border);
  font-size: 0.8125rem;
  color: var(--muted-foreground);
}
