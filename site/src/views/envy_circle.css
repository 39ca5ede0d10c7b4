/* The extra width is at the drawing's sides, outside its viewBox. On a phone it would shrink the rest. */
svg {
  --extra: 0; --whole: calc(var(--width) + 2 * var(--extra));
  flex: none; width: calc(var(--whole) / 16 * 1rem); max-width: 100%; aspect-ratio: var(--whole) / var(--height); overflow: visible;
}
@container (width > 34rem) {
  svg { --extra: var(--wanted) }
}
foreignObject { overflow: visible }
circle { fill: none; stroke-width: 8 }
.track { stroke: color-mix(in srgb, var(--household) 18%, var(--paper)) }
.ring { stroke: var(--household) }
.arrow { stroke: var(--festive); stroke-width: 2.5; stroke-linecap: round }
marker path { fill: var(--festive) }
.points { font-size: 15px; font-weight: 700; text-anchor: middle; fill: var(--foreground) }

.label { display: grid; align-content: center; height: 100%; padding: 2px; font-size: 14px; line-height: 16px; overflow-wrap: anywhere }
.left { margin-left: calc(var(--extra) * -1px); text-align: right }
.right { margin-right: calc(var(--extra) * -1px); text-align: left }
.above, .below { margin-inline: calc(var(--extra) * -1px) }
.above { align-content: end; text-align: center }
.below { align-content: start; text-align: center }
