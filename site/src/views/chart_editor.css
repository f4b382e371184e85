/* The top is fixed, so that the fields stay put while the dialog grows. */
.editor { width: 46rem; margin-top: 2rem; max-height: calc(100dvh - 4rem); overflow-wrap: anywhere }
.headline { font-family: var(--font-heading); font-size: 1.25rem; font-weight: 700 }
.layouts { flex-wrap: wrap }

.arrangement {
  display: grid;
  grid-template-columns: minmax(0, 15rem) minmax(10rem, 1fr);
  align-items: center;
  gap: min(2.5rem, 4vw);
}

.order { display: grid; gap: 2px; font-size: 0.85rem }
.order :global(li) { min-height: 0; padding: 0 0.25rem; border-radius: 4px; background: var(--background) }

.pairs { columns: 13.5rem; column-gap: 0.6rem; width: 100% }

.pairs label {
  display: flex;
  align-items: center;
  gap: 0.4rem;
  padding: 0.2rem 0;
  break-inside: avoid;
  font-size: 0.8rem;
  line-height: 1.2;
}

.pairs input { margin: 0 }
.clashing { color: var(--clash) }
.editor :global(.subjects-field) { --gap: 0.35rem }
