svg { display: block; overflow: visible; direction: ltr }
.thumbnail { width: 11rem }
.drawing { width: calc(100% - 2rem); max-width: 46rem; margin-inline: auto }
.scroller { width: 100%; padding-inline: 1rem; overflow-x: auto }
.scroller .drawing { width: 100% }

.steel { fill: light-dark(#d5dde6, #3a4654); stroke: light-dark(#5b6b7d, #93a3b5) }
.flange { stroke: light-dark(#5b6b7d, #93a3b5); stroke-width: 0.6 }
.hole { fill: var(--background); stroke: var(--foreground) }
.thumbnail .hole { fill: var(--foreground); stroke: none }
.leader { stroke: var(--muted-foreground); stroke-width: 0.7 }

text { fill: var(--foreground); font-size: 12px; font-variant-numeric: tabular-nums; text-anchor: middle }
.length { font-size: 13px; font-weight: 600 }
.label { font-weight: 700 }
.upright { writing-mode: vertical-rl; text-anchor: start }

.offcut rect { fill: color-mix(in srgb, var(--scrap) 18%, transparent); stroke: var(--scrap); stroke-dasharray: 3 2 }
.offcut circle { fill: var(--background); stroke: var(--scrap) }
.offcut text { fill: var(--scrap); font-weight: 600; text-anchor: start }
.offcut .at-right { text-anchor: end }

.new .hole { fill: var(--rework); stroke: var(--rework); stroke-width: 2 }
.new .leader { stroke: var(--rework) }
.new text { fill: var(--rework); font-weight: 700 }
