.to-report {
  display: grid;
  margin: 0.625rem 0 0;
  padding: 0.5rem 0.75rem;
  border-radius: 0.75rem;
  background: color-mix(in srgb, var(--primary-text) 13%, transparent);
}

small { font-size: 0.8125rem; color: var(--muted-foreground); }
.brackets { display: inline-block; }
