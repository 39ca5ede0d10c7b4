svg { width: 100%; max-width: 32rem; justify-self: center; overflow: visible }
circle { fill: none; stroke-width: 8 }
.track { stroke: color-mix(in srgb, var(--household) 18%, var(--paper)) }
.ring { stroke: var(--household) }
.arrow { stroke: var(--festive); stroke-width: 2.5; stroke-linecap: round }
marker path { fill: var(--festive) }
text { font-size: 13px; text-anchor: middle; fill: var(--foreground); stroke: var(--paper); stroke-width: 4; paint-order: stroke }
.points { font-size: 15px; font-weight: 700 }
