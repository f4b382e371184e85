.preview { display: block; width: 100%; overflow: visible }
[data-subject] { cursor: pointer }

text { text-anchor: middle; dominant-baseline: central; font-size: 11px; font-weight: 700 }
.initials, .flag { pointer-events: none; user-select: none }

/* An outline in the subject's color keeps a pattern clear of the letters. */
.initials { paint-order: stroke; stroke-width: 0; stroke-linejoin: round }
.outlined { stroke-width: 3 }

.flag circle { fill: white; stroke: var(--foreground); stroke-width: 1.5 }
.flag text { fill: var(--foreground) }
