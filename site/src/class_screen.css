.pips { display: inline-flex; flex-wrap: wrap; gap: 2px; vertical-align: middle }
i.pip { width: 0.875rem; height: 1rem; background: var(--border); clip-path: var(--hexagon) }
.pip.started { background: color-mix(in oklab, var(--own) 45%, var(--background)) }
.pip.confirmed { background: var(--own) }
.pip.confirmed_with_top_up { background: var(--stockroom) }
