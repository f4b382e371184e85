.house-screen { padding-top: 1rem }
.strictness { width: min(32rem, 100%) }
.inks :global(.color-chip) { width: 5rem; height: 2rem; vertical-align: middle }
