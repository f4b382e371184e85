.moves { display: grid; gap: 0.1rem; margin: 0; padding: 0; font-size: 0.85rem }
.moves li { display: flex; align-items: center; gap: 0.2rem; margin: 0 }
.moves li > span { margin-left: 0.3rem; overflow-wrap: anywhere }
.moves li > :global(svg) { flex: none; width: 0.75rem; height: 0.75rem; opacity: 0.6 }

.terms { display: flex; align-items: start; justify-content: space-between; gap: 0.5rem }

details {
  margin: 0;
  padding: 0;
  border: 0;
  color: var(--muted-foreground);
  font-size: 0.75rem;
}

p { margin: 0; padding: 0.35rem 0; color: var(--muted-foreground); font-size: 0.75rem }
summary { gap: 0.35rem; min-height: 0; padding: 0.35rem 0; color: inherit; font-weight: 400 }
.disturbed { margin: 0; padding-left: 1rem; overflow-wrap: anywhere }
.disturbed li { margin: 0 }

@media (max-width: 40rem) {
  /* Half a line shows at the bottom, so that a long list doesn't look complete. */
  .moves { max-height: 5.9rem; overflow-y: auto }
}
