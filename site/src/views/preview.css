.preview { display: block; width: 100%; overflow: visible }
[data-subject] { cursor: pointer }

text { text-anchor: middle; dominant-baseline: central; font-size: 11px; font-weight: 700 }
.nameplate, .initials, .flag { pointer-events: none; user-select: none }

/* Letters may overhang a small disc's nameplate. An outline keeps a bridge's pattern off them. */
.initials { paint-order: stroke; stroke-width: 0; stroke-linejoin: round }
.outlined { stroke-width: 5 }

.flag circle { fill: white; stroke: var(--foreground); stroke-width: 1.5 }
.flag text { fill: var(--foreground) }
