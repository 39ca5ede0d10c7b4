.envy { --row-background: var(--paper); --background: var(--paper); --card: var(--paper) }
.envy :global(td) { padding: .3rem }
.envy :global(th) { padding-inline: .3rem; white-space: normal }
.envy :global(th:not(:first-child)) { text-align: center }
.viewer { display: flex; align-items: center; gap: .45rem; font: 700 1rem var(--font-heading); white-space: normal }

.worth {
  display: grid; place-content: center; min-width: 3.2rem; height: 3rem;
  border-radius: 8px; background: var(--wash); text-align: center; line-height: 1.15;
}
.worth b { font-size: 1.05rem; font-weight: 500 }
.worth small { font-size: .7rem; color: inherit }
.own { background: var(--household); color: white }
.envied { background: none; box-shadow: inset 0 0 0 2px var(--festive); color: var(--festive) }
.own b, .envied b { font-weight: 700 }
.free { background: none; color: var(--muted-foreground) }

/* Paper can't scroll sideways. Each column asks for the width of its longest word, and as a grid,
   unlike a table, they all grow alike until they have it. So only the longest words are ever broken.
   The first column counts as two, which keeps the rows low enough for one sheet. */
@media print {
  .envy { margin-inline: 0; padding-inline: 0 }
  .envy :global(table) { display: grid; grid-template-columns: repeat(calc(var(--households) + 3), minmax(3.8rem, auto)) }
  .envy :global(:is(thead, tbody, tr)) { display: grid; grid-column: 1 / -1; grid-template-columns: subgrid }
  .envy :global(tr) { break-inside: avoid }
  .envy :global(tr > :first-child) { grid-column: span 2 }
  .envy :global(:is(th, td)) {
    width: min-content; min-width: 100%; max-width: 100%; height: auto; padding-block: .3rem;
    align-content: center; overflow-wrap: break-word; line-height: 1.2;
  }
  .viewer { font-size: .85rem }
  .viewer span { min-width: 0 }
}

.findings { display: flex; flex-wrap: wrap; justify-content: center; align-items: center; gap: 1rem 2rem; break-inside: avoid }
.findings .stack { flex: 1 1 14rem; min-width: 0; overflow-wrap: anywhere }
.findings h3 { font-size: 1.3rem }
.grudge { padding: .6rem .8rem; border-radius: 8px; background: var(--wash) }
