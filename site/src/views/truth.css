.verdict { margin: 0 0 0.75rem; font-size: 1.0625rem; }

.comparison { display: grid; grid-template-columns: repeat(auto-fit, minmax(15rem, 1fr)); gap: 0.625rem; margin: 0; }
.comparison > div { padding: 0.75rem 1rem; border-radius: 0.75rem; background: var(--muted); }
.comparison > .real { background: color-mix(in srgb, var(--primary-text) 13%, transparent); }
.comparison dd { margin: 0; font-size: 1.5rem; font-weight: 700; }
.comparison dt, .comparison small, .comparison .count { font-size: 0.8125rem; font-weight: 400; }

h3 { margin: 1.125rem 0 0.5rem; font-size: 1.0625rem; }

.mistakes { display: grid; grid-template-columns: repeat(auto-fill, minmax(8.5rem, 1fr)); gap: 0.75rem; margin: 0; }
.mistakes :global(.scale) { display: none; }
.mistakes :global(.pin > *) { scale: 1.6; }
figure { margin: 0; }
figcaption { margin-top: 0.25rem; font-size: 0.8125rem; line-height: 1.3; color: var(--muted-foreground); }
figcaption strong { display: block; color: var(--foreground); }
