/* On a phone, each month is a grid of weeks. With more room, each is one row of a wall planner. */
.planner { display: grid; gap: 1rem; grid-template-columns: repeat(auto-fill, minmax(15rem, 1fr)) }
.planner-weekdays { display: none }
.planner-month { display: grid; grid-template-columns: repeat(7, minmax(0, 1fr)); align-content: start }
.planner-month h3 { grid-column: 1 / -1; font-size: 1rem }
.planner-month h3 + .planner-night { grid-column-start: calc(var(--offset) + 1) }

.planner-night { height: 2.9rem; display: grid; grid-template: 1.05rem 1.6rem / minmax(0, 1fr) }
.weekend { background: var(--wash) }
.date { font-size: .66rem; line-height: 1.1rem; text-align: center; color: var(--muted-foreground) }
.holiday .date { color: var(--festive); font-weight: 700; text-decoration: underline }

.bar { position: relative; background: var(--household) }
.bar.first { margin-left: 1px; border-top-left-radius: 6px; border-bottom-left-radius: 6px }
.bar.last { margin-right: 1px; border-top-right-radius: 6px; border-bottom-right-radius: 6px }
.bar b {
  --room: var(--week-room);
  position: absolute; z-index: 1; inset: 0 auto 0 0; width: calc(var(--room) * 100%);
  padding: 0 1px 0 4px; overflow: hidden; align-content: safe center; pointer-events: none;
  color: white; font-size: .62rem; line-height: .78rem; font-weight: 600;
}

@container (width > 46rem) {
  .planner { display: block }
  .planner-weekdays, .planner-month { display: grid; grid-template-columns: 2.5rem repeat(37, minmax(0, 1fr)) }
  .planner-weekdays { font-size: .66rem; line-height: 1.4rem; text-align: center; color: var(--muted-foreground) }
  .planner-weekdays :first-child { grid-column-start: 2 }
  .planner-month { border-top: 1px solid var(--border) }
  .planner-month h3 { grid-column: 1; align-self: center; font-size: .95rem }
  .planner-month h3 + .planner-night { grid-column-start: calc(var(--offset) + 2) }
  .bar b { --room: var(--month-room) }
}

.holidays, .stay-lists { display: grid; gap: 1rem; grid-template-columns: repeat(auto-fit, minmax(13rem, 1fr)) }
.holidays { margin: 0 }
.holidays div { display: block; padding: .7rem .9rem; border-radius: var(--radius); background: var(--wash) }
.holidays dt { font: 700 1.05rem var(--font-heading); color: var(--festive) }
.holidays small { font: .75rem var(--font-sans); color: var(--muted-foreground) }
.holidays dd { margin: .15rem 0 0; font-size: .82rem }

.stay-lists section { max-width: 22rem }
.stay-lists h3 { display: flex; align-items: center; gap: .5rem; font-size: 1.05rem }
.stay-lists p { padding-bottom: .4rem; border-bottom: 2px solid var(--household); font-size: .8rem }
.stay-lists ul { margin: 0; padding: 0; list-style: none }
.stay-lists li {
  display: flex; justify-content: space-between; align-items: baseline; gap: .25rem;
  margin: 0; padding: .25rem 0; border-bottom: 1px solid var(--border); font-size: .8rem;
}
.stay-lists small { font-size: .72rem; white-space: nowrap; color: var(--muted-foreground) }

@media print {
  .planner-night { height: 2.75rem }
  .holidays { break-before: page }
  .stay-lists section { break-inside: avoid }
  .stay-lists li { padding: .05rem 0 }
}
