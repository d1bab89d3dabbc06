.paints { position: absolute; width: 0; height: 0; }
.plate, .thumbnail { display: block; height: auto; }
.plate { width: 900px; max-width: 100%; }

.wall { fill: none; stroke-width: 8; opacity: 0.35; }
.lid { fill: none; stroke-width: 4; }
.thumbnail .lid { stroke-width: 14; }

.colony-side { fill: #d9c08d; }
.colony-slope { fill: #eedcb2; }
.colony-top { fill: #fdf3d8; }
.young { fill: #b89f6e; }
.bubble { fill: rgb(0 0 0 / 0.15); stroke: #c9b896; stroke-width: 1.6; }
.bubble.misted { fill: #a38f68; }

.counted { fill: var(--counted); }
.unjudged { fill: none; stroke: var(--unjudged); stroke-width: 2.5; }
.judged circle { fill: none; stroke: var(--judged); stroke-width: 2; }

.judged text {
  font: 700 19px var(--font-sans);
  fill: var(--judged);
  text-anchor: middle;
  dominant-baseline: central;
}

.sight { fill: none; stroke: #fff; stroke-width: 3.5; stroke-linecap: round; }

@media (prefers-reduced-motion: no-preference) {
  .sight > * { animation: close-in 0.35s ease-out; }
}

@keyframes close-in { from { scale: 3; opacity: 0; } }
