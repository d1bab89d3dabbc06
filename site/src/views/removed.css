.note { flex-basis: 100%; order: 1; }
.note:empty { display: none; }

p { margin: 0; }
ul { outline: none; }
li { flex-wrap: wrap; row-gap: 0.25rem; }
li > div { display: grid; flex: 1; overflow-wrap: anywhere; }
li span { font-size: 0.875rem; }
