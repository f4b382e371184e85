.tray {
  position: sticky;
  top: 0;
  z-index: 2;
  min-width: 0;
  padding-top: 0.6rem;
  background: var(--background);
}

.swatches { display: grid; grid-template-columns: repeat(8, minmax(0, 1fr)); gap: min(0.4rem, 0.7vw) }

/* The strip along the bottom shows the color as it looks in the chosen view. */
.swatch {
  display: block;
  height: 3.8rem;
  padding: 0.5rem 0 0;
  overflow: hidden;
  border: 0;
  border-bottom: 0.8rem solid;
  border-radius: 6px;
  box-shadow: 0 0 0 1px #0002;
  font-size: clamp(0.68rem, 2vw, 0.85rem);
  font-weight: 600;
  text-align: center;
  text-overflow: ellipsis;
  cursor: grab;
  touch-action: none;
  user-select: none;
  forced-color-adjust: none;
  transition: translate 0.15s, border-color 0.2s;
}

.swatch:hover { translate: 0 -2px }

.swatch[aria-pressed="true"] {
  translate: 0 -3px;
  box-shadow: 0 0 0 2px var(--background), 0 0 0 4px var(--foreground);
}

.hint {
  margin: 0.45rem 0;
  overflow: hidden;
  font-size: 0.82rem;
  text-overflow: ellipsis;
  white-space: nowrap;
}

.droplet {
  position: fixed;
  width: 2rem;
  height: 2rem;
  border: 2px solid white;
  border-radius: 0 50% 50%;
  box-shadow: 0 2px 8px #0006;
  pointer-events: none;
}

@media (min-width: 62rem) {
  .tray { position: static; flex: 1; max-width: 46rem; padding: 0 }
}
