.chart { overflow-x: auto }
svg { display: block; width: 100%; max-width: none }
text { font-size: 12px; text-anchor: middle; fill: var(--muted-foreground) }
.tick { text-anchor: end }
.title, .amount { font-size: 13px; font-weight: 600; fill: var(--foreground) }
.amount { paint-order: stroke; stroke: var(--background); stroke-width: 4px; stroke-linejoin: round }
.grid { stroke: var(--border) }
.ribbon { opacity: 0.15 }
.unsettled { opacity: 0.55 }
.best { fill: transparent; stroke: var(--muted-foreground); stroke-dasharray: 3 3 }
.minimum { stroke: var(--foreground); stroke-width: 2.5; stroke-linecap: round }
.legend .key-minimum { width: 1rem; height: 3px; background: var(--foreground) }
.key-best { border: 1px dashed var(--muted-foreground) }
