svg { width: 100%; max-width: 32rem; justify-self: center; overflow: visible }
circle { fill: none; stroke-width: 8 }
.track { stroke: color-mix(in srgb, var(--household) 18%, var(--paper)) }
.ring { stroke: var(--household) }
.arrow { stroke: var(--festive); stroke-width: 2.5; stroke-linecap: round }
marker path { fill: var(--festive) }
.points { font-size: 15px; font-weight: 700; text-anchor: middle; fill: var(--foreground) }

.label { display: grid; align-content: center; height: 100%; padding: 2px; font-size: 14px; line-height: 16px; overflow-wrap: anywhere }
.left { text-align: right }
.right { text-align: left }
.above { align-content: end; text-align: center }
.below { align-content: start; text-align: center }
