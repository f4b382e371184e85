aside { display: grid; align-content: start; gap: 0.6rem; min-width: 0; margin-bottom: 1rem; outline: 0 }
h2 { display: flex; align-items: center; gap: 0.4rem; margin: 0; font-size: 1.35rem }
h2.clear { color: var(--clear) }
h3 { margin: 0; font-size: 1rem; overflow-wrap: anywhere }
p { margin: 0; color: var(--muted-foreground); font-size: 0.8rem; line-height: 1.35 }

/* On a narrow screen the suggestions are one row that scrolls, so the charts stay near the top. */
.fixes { display: flex; align-items: start; gap: 0.5rem; overflow-x: auto }

.fix {
  display: grid;
  flex: 0 0 19.5rem;
  gap: 0.25rem;
  padding: 0.55rem 0.7rem;
  border: 1px solid var(--border);
  border-radius: 6px;
  background: #fffefb;
}

.fix:has(button):hover { border-color: var(--foreground) }
.overall { border-color: var(--foreground); background: white }
.stuck { border-style: dashed; background: none }

@media (min-width: 62rem) {
  aside {
    position: sticky;
    top: var(--tools-height);
    grid-area: 2 / 2;
    align-self: start;
    max-height: calc(100dvh - var(--tools-height) - 0.5rem);
    overflow-y: auto;
    scrollbar-width: thin;
  }

  .fixes { display: grid; overflow: visible }
}
