.year { display: grid; gap: .4rem 1.5rem; grid-template-columns: repeat(auto-fill, minmax(13rem, 1fr)); user-select: none }
button { scroll-margin-top: var(--below-brushes) }
h3 button { font: 700 1.05rem var(--font-heading); min-height: 0; padding: 0 }
h3 button:hover { text-decoration: underline }

.weekdays, .nights { display: grid; grid-template-columns: repeat(7, minmax(0, 1fr)); text-align: center }
.weekdays { font-size: .66rem; line-height: 1.3rem; color: var(--muted-foreground) }

/* A finger that sets off sideways paints, and one that sets off up or down scrolls. */
.nights { grid-template-rows: repeat(6, 1.7rem); touch-action: pan-y pinch-zoom }
.night:first-child { grid-column-start: calc(var(--offset) + 1) }
.night {
  position: relative; display: grid; place-items: center; min-height: 0; height: auto; padding: 0;
  border: 1px solid var(--paper); border-radius: 6px; font-size: .76rem; cursor: crosshair; transition: none;
}
.night:focus-visible { z-index: 1 }
.night.holiday { font-weight: 700; text-decoration: underline }

.night.yours::after {
  content: ""; position: absolute; inset: auto -1px -1px; height: 4px;
  border-top: 1px solid var(--paper); background: var(--household);
}
.night.wanted::before {
  content: ""; position: absolute; top: 2px; right: 2px; width: 4px; height: 4px;
  border-radius: 50%; background: currentColor;
}

/* An agreed stay has a frame, as it does in the calendar, and a padlock in its household's color. */
.agreed { position: absolute; z-index: 1; inset: -1px; border: solid var(--foreground); border-width: 2px 0; pointer-events: none }
.agreed.first { border-left-width: 2px; border-top-left-radius: 6px; border-bottom-left-radius: 6px }
.agreed.last { border-right-width: 2px; border-top-right-radius: 6px; border-bottom-right-radius: 6px }
.agreed :global(svg) {
  position: absolute; top: -4px; left: 0; width: .75rem; height: .75rem; padding: 1.5px;
  border-radius: 3px; background: var(--household); color: white; stroke-width: 3;
}

/* A closed night is crossed out in lines, which are faint over its date, so its wish still shows. */
.closed {
  position: absolute; inset: 1px; width: calc(100% - 2px); height: calc(100% - 2px);
  stroke: var(--foreground); stroke-width: 1.6; pointer-events: none;
}
.closed path { vector-effect: non-scaling-stroke }

@media (hover: hover) {
  .night:hover { box-shadow: inset 0 0 0 2px var(--foreground) }
}

@container (width < 28rem) {
  .nights { grid-template-rows: repeat(6, 2.5rem) }
  .night { font-size: .9rem }
}
