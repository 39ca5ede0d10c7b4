svg { width: 100% }
text { font-size: 12px; fill: var(--muted-foreground) }
.ground { fill: var(--wash) }
.stay { fill: var(--household) }
.taken { stroke: var(--foreground); stroke-width: 3 }
.rule { stroke: var(--border) }
.now { stroke: var(--muted-foreground); stroke-dasharray: 3 3 }
polyline { fill: none; stroke: var(--household); stroke-width: 2.5; stroke-linejoin: round }
circle { fill: var(--household); stroke: var(--paper); stroke-width: 1.5 }
.padlock { color: white }
.padlock :global(svg) { width: 11px; height: 11px; stroke-width: 3 }
