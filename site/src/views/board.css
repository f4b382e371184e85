.board { display: grid; grid-template-columns: minmax(0, 1fr); gap: 0 1.5rem }

.tools { display: contents }

.empty { grid-column: 1 / -1; padding-block: 5rem }

.charts {
  display: grid;
  grid-template-columns: repeat(auto-fill, minmax(min(17rem, 100%), 1fr));
  align-content: start;
  gap: 1rem;
}

.lenses {
  display: flex;
  margin-bottom: 0.8rem;
  overflow-x: auto;
  border: 1px solid var(--border);
  border-radius: 6px;
  background: white;
}

.lens { display: grid; flex: 1 0 auto; min-width: 6.2rem }
.lens + .lens { border-left: 1px solid var(--border) }
.lens.chosen button { background: var(--foreground); color: white }

.lens button {
  display: block;
  padding: 0.4rem 0.6rem;
  border-radius: 0;
  font-size: 0.85rem;
  font-weight: 600;
  text-align: center;
  outline-offset: -3px;
}

.lens label {
  display: flex;
  align-items: center;
  justify-content: center;
  gap: 0.35rem;
  padding: 0.3rem 0.5rem;
  color: var(--muted-foreground);
  font-size: 0.75rem;
}

.lens input { width: 0.85rem; height: 0.85rem; margin: 0 }
.lens .clashing { color: var(--clash); font-weight: 600 }

@media (min-width: 62rem) {
  .board { --tools-height: 7.1rem; grid-template-columns: minmax(0, 1fr) 20.5rem }

  .tools {
    position: sticky;
    top: 0;
    z-index: 2;
    display: flex;
    grid-column: 1 / -1;
    align-items: start;
    justify-content: space-between;
    gap: 1.5rem;
    height: var(--tools-height);
    margin: 0 -0.5rem;
    padding: 0.9rem 0.5rem 0;
    background: var(--background);
  }
}
