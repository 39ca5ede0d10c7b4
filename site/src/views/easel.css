/* The brushes stay in reach while the year scrolls under them. */
.brushes {
  position: sticky; top: 0; z-index: 2; display: grid; grid-template-columns: repeat(4, 1fr); gap: .5rem;
  margin-block: -.5rem; padding-block: .5rem; background: var(--paper);
}
.brush {
  display: grid; grid-template-columns: auto 1fr; align-items: center; gap: 0 .65rem; padding: .45rem;
  border: 2px solid var(--border); border-radius: var(--radius); text-align: start; line-height: 1.25;
}
.brush[aria-pressed="true"] { border-color: var(--foreground) }
.brush small { font-size: .76rem; color: var(--muted-foreground) }
.swatch { grid-row: span 2; display: grid; place-items: center; width: 2.3rem; height: 2.3rem; border-radius: 7px; font-size: 1.1rem }

.stencils { display: flex; flex-wrap: wrap; align-items: center; gap: .4rem; margin-top: -.4rem; font-size: .8rem }
.stencils button { scroll-margin-top: var(--below-brushes); border: 1px solid var(--border); border-radius: 1rem; background: var(--wash) }

.legend { display: flex; flex-wrap: wrap; gap: .25rem 1.5rem; font-size: .8rem; color: var(--muted-foreground) }
.legend span { display: flex; align-items: center; gap: .4rem }
.legend b { text-decoration: underline }
.yours { width: 1.5rem; height: 3px; background: var(--household) }
.wanted { width: 4px; height: 4px; border-radius: 50%; background: currentColor }

@container (width < 46rem) {
  .brushes { grid-template-columns: 1fr 1fr; gap: .3rem }
  .brush { padding: .3rem; column-gap: .4rem }
  .brush small { grid-column: span 2; font-size: .7rem }
  .swatch { grid-row: auto; width: 1.5rem; height: 1.5rem; font-size: .8rem }
}

/* These too leave room for January on a phone's first screen. */
@container (width < 28rem) {
  .sheet-header h2 { font-size: 1.15rem }
  .sheet-header p { font-size: .8rem; line-height: 1.3 }
  .brushes { font-size: .85rem }
  .brush { padding-block: .2rem }
  .stencils { flex-wrap: nowrap; overflow-x: auto; margin: -.5rem -1rem; padding: 3px 1rem }
  .stencils > * { flex: none }
}
