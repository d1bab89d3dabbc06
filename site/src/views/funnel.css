.funnel { display: block; width: 100%; max-width: 26rem; height: auto; margin: auto; }

text { font-size: 11px; fill: var(--muted-foreground); }
.tick, .band-label { dominant-baseline: central; }
.tick, .band-label, .tally { text-anchor: end; }

.rule { stroke: var(--border); }
.band { fill: color-mix(in srgb, var(--primary-text) 11%, transparent); }
.band-label { fill: var(--primary-text); font-weight: 600; }
.bar { fill: color-mix(in srgb, var(--primary-text) 38%, transparent); }
.bar.latest { fill: var(--primary-text); }
