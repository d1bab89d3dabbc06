.clickable { cursor: crosshair; }

/* This keeps the zoom buttons clear of a small plate's colonies. */
@container (max-width: 28rem) {
  .clickable { padding-bottom: 1.75rem; }
}
