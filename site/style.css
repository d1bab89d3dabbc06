@import "stet/look";

@palette { color: #0f766e; gray: warm }

:root {
  --font-heading: "Iowan Old Style", "Palatino Linotype", Charter, Georgia, serif;
  --panel-radius: 1rem;
  --paper: light-dark(#f5f1e8, #171614);
  --light-box: #101717;
  --agar: radial-gradient(circle at 45% 40%, #65451a, #38230b);
  --suggested: light-dark(#b81d64, #ff8fbd);

  /* The marks on a plate, which is dark in either theme. */
  --counted: #0b6b63;
  --unjudged: #ff7ab0;
  --judged: #6fe7d2;
}

html, body { background: var(--paper); }
h1, h2 { margin: 0; font-family: var(--font-heading); }

.page, main { display: grid; grid-template-columns: minmax(0, 1fr); gap: 1rem; }
.page { max-width: 88rem; margin-inline: auto; padding: 1rem 1.25rem 3rem; }

.masthead { display: flex; flex-wrap: wrap; gap: 0.5rem 1rem; align-items: center; justify-content: space-between; }
.masthead h1 { font-size: 1.75rem; line-height: 1.15; }
.masthead em { color: var(--primary-text); }
.masthead p { margin: 0; color: var(--muted-foreground); }

.bench { display: grid; grid-template-columns: minmax(0, 1.4fr) minmax(0, 1fr) minmax(0, 1fr); gap: 1rem; }

.panel {
  display: flex;
  flex-direction: column;
  gap: 0.625rem;
  padding: 1rem 1.125rem;
  border: 1px solid var(--border);
  border-radius: var(--panel-radius);
  background: var(--card);
  outline: none;
}

.panel h2 { font-size: 1.3125rem; line-height: 1.25; }

.books { display: grid; grid-template-columns: minmax(0, 1.5fr) minmax(0, 1fr); gap: 1rem; }

dialog.wide-dialog { width: min(46rem, 100vw - 1.5rem); max-width: none; }
dialog > header { display: flex; align-items: center; justify-content: space-between; margin-bottom: 0.5rem; }
dialog h2 { font-size: 1.5rem; }
