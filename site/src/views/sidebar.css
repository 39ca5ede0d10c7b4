aside { display: grid; gap: .6rem; align-content: start; min-width: 0 }
h2 { margin-top: .75rem; font-size: 1.15rem }
p { font-size: .8rem }

.households { display: grid; gap: .5rem; grid-template-columns: repeat(auto-fill, minmax(10.5rem, 1fr)); margin: 0; padding: 0; list-style: none }
.households li { position: relative; display: grid; margin: 0 }
.household {
  display: grid; grid-template-columns: minmax(0, 1fr); align-content: start; gap: .35rem; padding: .6rem .7rem;
  border: 1px solid var(--border); border-radius: var(--radius); background: var(--paper); text-align: start; white-space: normal;
}
.household:hover { border-color: var(--household) }
.household[aria-pressed="true"] { border-color: var(--household); box-shadow: 0 0 0 2px var(--household) }
.household b { display: flex; align-items: center; gap: .45rem; padding-right: 1.4rem; font: 700 1.05rem var(--font-heading); overflow-wrap: anywhere }
.rename { position: absolute; top: .25rem; right: .25rem; color: var(--muted-foreground) }

/* The least height keeps the page still while the year is being divided again. */
.standing { display: grid; align-content: start; min-height: 2.9rem }
.standing small { font-size: .76rem; line-height: 1.1rem; color: var(--muted-foreground); overflow-wrap: anywhere }
.standing .envious { color: var(--festive); font-weight: 600 }
.gauge { height: 6px; margin-bottom: .3rem; border-radius: 3px; background: var(--wash) }
.gauge span { display: block; height: 100%; border-radius: inherit; background: var(--household); transition: width .5s .2s }

.add { border: 1px dashed var(--muted-foreground) }
.house-rules { display: grid; grid-template-columns: 1fr 1fr; gap: .5rem }
select, input { min-width: 0; width: 100%; background-color: var(--paper) }
.rules { display: grid; gap: .6rem }
.unfold, .how-many { display: none }

/* Above the year, the households are one row that scrolls sideways, of the same height for any family. */
@media screen and (width < 56rem) {
  aside { grid-template-columns: minmax(0, 1fr) auto; align-items: center; gap: .3rem .6rem }
  h2, .several, .rules.folded { display: none }
  .households { grid-column: 1 / -1; display: flex; overflow-x: auto; margin-inline: -1rem; padding: 3px 1rem }
  .households li { flex: none; min-width: 10.5rem }
  .household { gap: .25rem; padding-block: .4rem; white-space: nowrap }
  p { margin: 0 }
  .how-many { display: inline }
  .unfold { display: inline-flex }
  .rules { grid-column: 1 / -1 }
}
