/* An empty field's own row is hidden, so nothing is highlighted until a subject is moved to. */
.subjects-field :global([role=option]):has(.blank) { display: none }
