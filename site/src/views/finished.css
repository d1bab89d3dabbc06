h2 { display: flex; gap: 0.5rem; align-items: center; }
h2 :global(svg) { color: var(--primary-text); }
p { margin: 0; }

/* The album takes what room the panel has, and scrolls if it needs more. */
.album {
  display: grid;
  flex: 1 1 14rem;
  grid-template-columns: repeat(4, minmax(0, 1fr));
  grid-auto-rows: max-content;
  gap: 0.375rem;
  padding: 0.125rem;
  overflow-y: auto;
  contain: size;
}

.tile { position: relative; display: block; height: auto; padding: 0; }
.tile:hover { filter: brightness(1.15); }
.tile :global(.scale) { display: none; }
.tile b { position: absolute; inset: auto 0.4rem 0.1rem auto; color: var(--judged); text-shadow: 0 0 3px #000; }

button.primary { min-height: 2.875rem; font-size: 1rem; }
footer { display: flex; justify-content: space-between; margin-top: auto; }
