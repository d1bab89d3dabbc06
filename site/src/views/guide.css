h3 { margin: 1.125rem 0 0.375rem; font-size: 0.9375rem; }
p { margin: 0; }

.specimens { display: grid; grid-template-columns: repeat(auto-fit, minmax(6.5rem, 1fr)); gap: 0.625rem; margin: 0; }
figure { margin: 0; }
figure svg { display: block; width: 100%; height: auto; border-radius: 0.5rem; background: var(--agar); }
figcaption { margin-top: 0.25rem; font-size: 0.8125rem; line-height: 1.3; color: var(--muted-foreground); }
figcaption strong { display: block; color: var(--foreground); }
