.chart {
  display: flex;
  flex-direction: column;
  gap: 0.6rem;
  min-width: 0;
  padding: 0.6rem 0.9rem 0.7rem;
  background: white;
  border-top: 3px solid var(--foreground);
  box-shadow: 0 1px 3px #3a2c1420;
  transition: opacity 0.2s, box-shadow 0.2s;
}

.faded { opacity: 0.3 }

header { display: flex; align-items: center; justify-content: space-between; gap: 0.25rem }
h3 { margin: 0; font-size: 1.1rem; line-height: 1.2; overflow-wrap: anywhere }

.figure {
  display: grid;
  grid-template-columns: minmax(0, 1fr) 7.6rem;
  align-items: center;
  gap: 0.5rem;
}

/* Samples are wider than chips. */
.patterned { grid-template-columns: minmax(0, 1fr) 8.3rem }

.legend { display: grid; grid-template-columns: minmax(0, 1fr); margin-right: -0.5rem }

.entry {
  display: flex;
  align-items: center;
  gap: 0.35rem;
  min-height: 1.55rem;
  padding: 0 0.3rem;
  border-radius: 4px;
  font-size: 0.8rem;
  line-height: 1.15;
  text-align: start;
}

.entry.aimed { background: var(--background); box-shadow: inset 0 0 0 1px }
.entry.clear { color: var(--clear) }
.entry.clashing { color: var(--clash) }
.entry.refusing { color: #8a857c }
.entry .name { flex: 1; min-width: 0; overflow-wrap: anywhere; white-space: normal }
.entry > :global(svg) { flex: none; width: 0.75rem; height: 0.75rem; opacity: 0.7 }

.flags {
  display: grid;
  align-content: center;
  gap: 0.4rem;
  min-height: 2.6rem;
  margin: auto 0 0;
  padding: 0.5rem 0 0;
  border-top: 1px solid var(--border);
  font-size: 0.78rem;
  line-height: 1.3;
}

.flags li { display: flex; align-items: center; gap: 0.5rem; margin: 0 }
.flags p { flex: 1; margin: 0; overflow-wrap: anywhere }
.flags b { color: var(--clash) }
.note { overflow-wrap: anywhere }
.all-clear { color: var(--clear) }
.seams { display: grid; gap: 2px }

.flag-number {
  display: grid;
  flex: none;
  place-content: center;
  width: 1.15rem;
  height: 1.15rem;
  border: 1.5px solid;
  border-radius: 50%;
  font-size: 0.7rem;
  font-weight: 700;
}
