@import "stet/look";

@palette { color: #0f766e; gray: warm }

:root {
  --font-heading: "Iowan Old Style", "Palatino Linotype", Charter, Georgia, serif;
  --panel-radius: 1rem;
  --paper: light-dark(#f5f1e8, #121110);
  --suggested: light-dark(#b81d64, #ff8fbd);

  /* The light box and its plates are dark in either theme. */
  --light-box: #101717;
  --agar: radial-gradient(circle at 45% 40%, #65451a, #38230b);
  --counted: #0b6b63;
  --unjudged: #ff7ab0;
  --judged: #6fe7d2;
}

html, body { background: var(--paper); }
h1, h2 { margin: 0; font-family: var(--font-heading); }

.page { max-width: 88rem; margin-inline: auto; padding: 1rem 1.25rem 3rem; }

.masthead {
  display: flex;
  flex-wrap: wrap;
  gap: 0.5rem 1rem;
  align-items: center;
  justify-content: space-between;
  margin-bottom: 1rem;
}

.masthead h1 { font-size: 1.75rem; line-height: 1.15; }
.masthead em { color: var(--primary-text); }
.masthead hgroup p { margin: 0; color: var(--muted-foreground); }
.masthead .row { --gap: 0.25rem; }
.masthead .sample { border-color: var(--border); background: var(--card); }

.panel {
  display: flex;
  flex-direction: column;
  gap: 0.625rem;
  padding: 1rem 1.125rem;
  border: 1px solid var(--border);
  border-radius: var(--panel-radius);
  background: var(--card);
  outline: none;
}

.panel h2 { font-size: 1.3125rem; line-height: 1.25; }

dialog.wide-dialog { width: min(46rem, 100vw - 1.5rem); max-width: none; }
dialog > header { display: flex; align-items: center; justify-content: space-between; margin-bottom: 0.5rem; }

/* A phone has one column, with the question first. */
main {
  display: grid;
  grid-template: "queue" "result" "viewer" "workings" "ledger" / minmax(0, 1fr);
  gap: 1rem;
}

.queue { grid-area: queue; }
.result { grid-area: result; }
.viewer { grid-area: viewer; }
.workings { grid-area: workings; }
.ledger { grid-area: ledger; }
.entries { grid-area: entries; }

main.own { grid-template: "entries" "result" "workings" / minmax(0, 1fr); }

@media (max-width: 30rem) {
  .page { padding: 0.75rem 0.625rem 2rem; }
  .masthead .word { position: absolute; width: 1px; overflow: hidden; clip-path: inset(50%); }
}

@media (min-width: 45rem) {
  main {
    grid-template:
      "viewer queue"
      "workings result"
      "ledger ledger" / minmax(0, 1.25fr) minmax(0, 1fr);
  }
}

/* The fourth column line lets the two lower panels divide the width in their own way. */
@media (min-width: 68rem) {
  main {
    grid-template:
      "viewer queue queue result"
      "ledger ledger workings workings" / minmax(0, 1.45fr) minmax(0, 0.65fr) minmax(0, 0.3fr) minmax(0, 1fr);
  }

  main.own {
    grid-template: "entries result" auto "workings result" 1fr / minmax(47rem, 2.4fr) minmax(0, 1fr);
    align-items: start;
  }

  .own .result { position: sticky; top: 1rem; }
}
