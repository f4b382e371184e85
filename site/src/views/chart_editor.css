/* The top is fixed, so that the fields stay put while the dialog grows. */
.editor {
  width: 46rem;
  max-height: calc(100dvh - 4rem);
  margin-top: 2rem;
  padding-top: 0;
  scroll-padding-top: 4.5rem;
  overflow-wrap: anywhere;
}

/* Done is at the top, where the dialog's growth doesn't move it and toasts don't reach it. */
.top-bar {
  position: sticky;
  top: 0;
  z-index: 1;
  padding-block: 0.75rem;
  border-bottom: 1px solid var(--border);
  background: inherit;
}

.top-bar h2 { margin: 0 }
.headline { font-family: var(--font-heading); font-size: 1.25rem; font-weight: 700 }
.layouts { flex-wrap: wrap }

.arrangement {
  display: grid;
  grid-template-columns: minmax(0, 15rem) minmax(10rem, 1fr);
  align-items: center;
  gap: min(2.5rem, 4vw);
}

.order { display: grid; gap: 2px; font-size: 0.85rem }
.order :global(li) { min-height: 0; padding: 0 0.25rem; border-radius: 4px; background: var(--background) }

.patterns { columns: 19rem; column-gap: 1.5rem; width: 100% }
.pattern-row { display: flex; align-items: center; gap: 0.4rem; padding: 0.15rem 0; break-inside: avoid }
.pattern-row .segmented { flex: none }
.pattern-row button { padding-inline: 0.45rem; font-size: 0.75rem; text-transform: capitalize }
.whose { flex: 1; min-width: 0; font-size: 0.8rem; line-height: 1.1 }
.whose small { display: block; color: var(--muted-foreground) }

.pairs { columns: 13.5rem; column-gap: 0.6rem; width: 100% }

.pairs label {
  display: flex;
  align-items: center;
  gap: 0.4rem;
  padding: 0.2rem 0;
  break-inside: avoid;
  font-size: 0.8rem;
  line-height: 1.2;
}

.pairs input { margin: 0 }
.clashing { color: var(--clash) }
.editor :global(.chips-field) { --gap: 0.35rem }
