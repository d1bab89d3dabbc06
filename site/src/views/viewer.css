.viewer {
  container-type: inline-size;
  display: grid;
  gap: 0.5rem;
  align-content: space-between;
  padding: 0.75rem 1rem;
  border-radius: var(--panel-radius);
  color: #e9eeec;
  background: radial-gradient(circle at 50% 55%, #23302f, var(--light-box) 70%);
}

.viewer :global([role="tablist"]) {
  display: grid;
  grid-template-columns: repeat(6, minmax(0, 1fr));
  gap: 0.125rem;
  border: 0;
  box-shadow: none;
  overflow: visible;
}

.viewer :global([role="tab"]) {
  height: auto;
  margin: 0;
  padding: 0.375rem 0 0.25rem;
  border: 0;
  border-radius: 0.625rem;
  box-shadow: none;
}

.viewer :global([role="tab"][aria-selected="true"]) { background: rgb(255 255 255 / 0.12); }
.viewer :global([role="tabpanel"]) { position: relative; margin: 0; padding: 0; }
.viewer :global(.zoomable-frame) { background: none; border: 0; }

.plate-tab {
  display: grid;
  grid-template-columns: 100%;
  justify-items: center;
  gap: 0.125rem;
  width: 100%;
  font-size: 0.75rem;
  font-variant-numeric: tabular-nums;
  white-space: nowrap;
}

.plate-tab :global(svg) { width: 2.75rem; height: 2.75rem; }
.plate-tab b { color: #fff; }

.label {
  position: absolute;
  z-index: 1;
  display: grid;
  margin: 0;
  font-size: 0.8125rem;
  line-height: 1.3;
  text-shadow: 0 0 3px #000, 0 0 6px #000, 0 0 10px #000;
  pointer-events: none;
}

.label strong { font: 600 1.125rem var(--font-heading); }

footer { display: flex; flex-wrap: wrap; gap: 0.5rem; align-items: center; justify-content: space-between; }
footer, footer label { font-size: 0.8125rem; }

.legend { display: flex; gap: 1rem; margin: 0; padding: 0; list-style: none; }
.legend li { display: flex; gap: 0.375rem; align-items: center; margin: 0; }
.legend li::before { content: ""; width: 0.8rem; height: 0.8rem; border-radius: 50%; }
.legend .counted::before { background: radial-gradient(var(--counted) 30%, #eedcb2 36%); }
.legend .unjudged::before { border: 2px solid var(--unjudged); }
.legend .judged::before { border: 2px solid var(--judged); }

.keys { margin: 0; font-size: 0.75rem; color: var(--muted-foreground); }

@media (hover: none) and (pointer: coarse) {
  .keys { display: none; }
}

/* A small plate has no room for its label in the corner. */
@container (max-width: 28rem) {
  .plate-tab b { display: block; text-align: center; }
  .plate-tab { font-size: 0.6875rem; }
  .label { position: static; display: flex; gap: 0.5rem; align-items: baseline; margin-bottom: 0.25rem; }
}
