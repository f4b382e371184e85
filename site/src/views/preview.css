.preview { display: block; width: 100%; overflow: visible }
polygon, polyline { cursor: pointer; stroke-linejoin: round; transition: fill 0.2s, stroke 0.2s }

/* A thin stroke in the fill's color hides the hairline that would otherwise part two shapes. */
polygon { stroke-width: 0.6 }
polyline { fill: none; stroke-width: 4.5; stroke-linecap: round }

text { text-anchor: middle; dominant-baseline: central; font-size: 11px; font-weight: 700 }
.initials, .flag { pointer-events: none; user-select: none }
.flag circle { fill: white; stroke: var(--foreground); stroke-width: 1.5 }
.flag text { fill: var(--foreground) }
