.paints { position: absolute; width: 0; height: 0; }
.plate, .thumbnail { display: block; width: 100%; height: auto; }

.wall { fill: none; stroke-width: 8; opacity: 0.35; }
.lid { fill: none; stroke-width: 4; }
.thumbnail .lid { stroke-width: 14; }

.colony-side { fill: #d9c08d; }
.colony-slope { fill: #eedcb2; }
.colony-top { fill: #fdf3d8; }
.young { fill: #b89f6e; }
.bubble { fill: rgb(0 0 0 / 0.15); stroke: #c9b896; stroke-width: 1.6; }
.bubble.misted { fill: #a38f68; }

.counted { fill: var(--counted); }
.unjudged { fill: none; stroke: var(--unjudged); stroke-width: 2.5; }
