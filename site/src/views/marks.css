polygon, polyline { stroke-linejoin: round; transition: fill 0.2s, stroke 0.2s }

/* A thin stroke in the fill's color hides the hairline that would otherwise part two shapes. */
polygon { stroke-width: 0.6 }
polyline { fill: none; stroke-linecap: round }

.tiles { position: absolute; width: 0; height: 0 }

.sample {
  display: inline-flex;
  flex: none;
  width: 1.6rem;
  height: 0.9rem;
  vertical-align: -0.12rem;
  forced-color-adjust: none;
}

.sample svg { width: 100%; height: 100% }
.area { border-radius: 3px; outline: 1px solid #0002; outline-offset: -1px; overflow: hidden }
