.chips-field :global([role=option]) { white-space: normal }
.chips-field small { color: var(--muted-foreground) }

/* An empty field's own row is hidden, so nothing is highlighted until a subject is moved to. */
.chips-field :global([role=option]):has(.blank) { display: none }

/* Enter doesn't follow the pointer, so a row that's only pointed at mustn't look highlighted. */
.chips-field :global([role=option]:hover:not([aria-selected=true])) {
  background: none;
  text-decoration: underline;
}
