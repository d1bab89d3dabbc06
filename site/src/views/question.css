header, footer { display: flex; gap: 0.5rem; align-items: start; justify-content: space-between; }
header label { padding-top: 0.25rem; font-size: 0.8125rem; }
footer { flex-wrap: wrap; margin-top: auto; }

hgroup p { display: flex; gap: 0.5rem; align-items: center; min-height: 1.5rem; margin: 0; }
.where { color: var(--muted-foreground); white-space: nowrap; }

/* There's room for two lines, so that the buttons stay where they are from one blob to the next. */
.hint { min-height: 2lh; margin: 0; }

.choices { display: flex; flex-wrap: wrap; gap: 0.375rem; align-items: center; }
.choices > span { padding-inline: 0.25rem; font-weight: 600; }
.choice { flex: 1 1 1.75rem; min-height: 2.875rem; padding-inline: 0; font-size: 1rem; font-weight: 600; }

.choice.suggested {
  border-color: var(--suggested);
  color: var(--suggested);
  background: color-mix(in srgb, var(--suggested) 9%, transparent);
  box-shadow: inset 0 0 0 1px var(--suggested);
}

.hint strong { color: var(--suggested); }

.keys { margin: 0; font-size: 0.75rem; color: var(--muted-foreground); text-align: center; }

@media (hover: none) and (pointer: coarse) {
  .keys { display: none; }
}

/* This stands in for the result wherever that isn't beside the question. */
.doubt-left { align-self: center; font-weight: 600; color: var(--primary-text); white-space: nowrap; }

@media (min-width: 68rem) {
  .doubt-left { display: none; }
}
