.closeup {
  display: block;
  width: 100%;
  height: auto;
  border-radius: 0.75rem;
  background: var(--agar);
}

.neighbors { opacity: 0.25; }
.shadow { fill: #1e1204; opacity: 0.45; translate: 0.5px 0.7px; filter: blur(0.6px); }

/* Where two domes overlap the higher one shows, which leaves a crease between them. */
.colony { fill: url(#dome); mix-blend-mode: lighten; }
.colony.young { fill: url(#young-dome); }

.mist { fill: #a98f5e; opacity: 0.8; }
.glint { fill: none; stroke: #fff; stroke-width: 0.09; stroke-linecap: round; opacity: 0.85; }

.cut, .scale path { vector-effect: non-scaling-stroke; stroke-linecap: round; }
.cut { stroke: #e0357f; stroke-width: 2.5; stroke-dasharray: 6 6; }
.pin circle { fill: #c2206a; }
.pin text { font: 700 4.8px var(--font-sans); fill: #fff; text-anchor: middle; dominant-baseline: central; }

.scale path { stroke: #f3e7cb; stroke-width: 2; }
.scale text { fill: #f3e7cb; }
