/* The top is fixed, so that Done stays put when leaving the field brings up an offer. */
.subject-dialog {
  width: 31rem;
  max-height: calc(100dvh - 4rem);
  margin-top: 2rem;
  overflow-wrap: anywhere;
}

h2 { font-size: 1.5rem }

.choices { display: grid; grid-template-columns: 1fr 1fr; gap: 0.4rem }

.choice {
  display: flex;
  align-items: center;
  justify-content: start;
  gap: 0.6rem;
  padding: 0.4rem;
  border: 1px solid var(--border);
  border-radius: 6px;
  line-height: 1.2;
  text-align: start;
  white-space: normal;
}

.choice:hover { background: var(--muted) }
.choice[aria-pressed="true"] { border-color: var(--foreground); box-shadow: 0 0 0 1px }
.choice :global(.color-chip) { width: 2.1rem; height: 2.1rem }
.choice small { display: block; color: var(--muted-foreground); font-size: 0.75rem }
.choice.clashing small { color: var(--clash) }
.choice.clear small { color: var(--clear) }

.refusal {
  display: grid;
  gap: 0.4rem;
  padding: 0.7rem 0.8rem;
  border-radius: 6px;
  background: var(--notice);
  font-size: 0.88rem;
}

.refusal p { margin: 0 }

.name-form { display: grid; grid-template-columns: 1fr auto; align-items: end; gap: 0.5rem }
.name-form > * { align-self: end; margin: 0 }

/* The button keeps to the side away from Done, so that a double click there doesn't land on it. */
.merge-offer { grid-column: 1 / -1; justify-items: start }
.merge-offer button { max-width: 70%; height: auto; white-space: normal }
