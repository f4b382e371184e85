.key-screen {
  display: grid;
  grid-template-columns: minmax(0, 1fr);
  align-items: start;
  gap: 2rem;
  padding-top: 1rem;
}

.sheet {
  display: grid;
  gap: 0.4rem;
  padding: 1.25rem min(1.5rem, 4vw);
  background: white;
  box-shadow: 0 2px 14px #3a2c1430;
  font-size: 0.85rem;
  overflow-wrap: anywhere;
}

.sheet h2 { margin: 0 0 0.3rem; font-size: 1.7rem }
.sheet p { margin: 0.4rem 0 0; font-size: 0.75rem }
.band { display: grid; grid-template-columns: 7rem 1fr; box-shadow: inset 0 1px var(--border) }
.band li { margin: 0 }

.band ul, .patterned ul {
  display: grid;
  grid-template-columns: repeat(auto-fill, minmax(10rem, 1fr));
  align-content: start;
  margin: 0;
  padding: 0.4rem 0 0.4rem 1rem;
  list-style: none;
}

.sheet h3 { margin: 0.6rem 0 0; font-size: 1.15rem }
.patterned { padding-top: 0.4rem; box-shadow: inset 0 1px var(--border) }
.patterned ul { padding: 0.2rem 0 0; column-gap: 0.5rem }
.patterned li { display: flex; align-items: center; gap: 0.4rem; margin: 0 }

.ink {
  display: grid;
  align-content: start;
  padding: 0.4rem 0.55rem;
  border-right: 0.8rem solid;
  forced-color-adjust: none;
  print-color-adjust: exact;
}

.link { color: var(--foreground); font-weight: 600 }
.subjects { max-height: max(24rem, 100dvh - 16rem) }

@media (min-width: 62rem) {
  .key-screen { grid-template-columns: minmax(0, 5fr) minmax(0, 7fr) }
}
