/* On a phone, each month is a grid of weeks. With more room, each is one row of a wall planner. */
.planner { display: grid; gap: 1rem; grid-template-columns: repeat(auto-fill, minmax(15rem, 1fr)) }
.planner-weekdays, .month-weekdays { font-size: .66rem; line-height: 1.4rem; text-align: center; color: var(--muted-foreground) }
.planner-weekdays { display: none }
.planner-month { display: grid; grid-template-columns: repeat(7, minmax(0, 1fr)); align-content: start }
.planner-month h3 { grid-column: 1 / -1; font-size: 1rem }
.month-weekdays { grid-column: 1 / -1; display: grid; grid-template-columns: repeat(7, minmax(0, 1fr)) }
.month-weekdays + .planner-night { grid-column-start: calc(var(--offset) + 1) }

.planner-night { position: relative; height: 2.9rem; display: grid; grid-template: 1.05rem 1.6rem / minmax(0, 1fr) }
.weekend { background: var(--wash) }
.date { font-size: .66rem; line-height: 1.1rem; text-align: center; color: var(--muted-foreground) }
.holiday .date { color: var(--festive); font-weight: 700; text-decoration: underline }

.bar { position: relative; background: var(--household) }
.bar.first { margin-left: 1px; border-top-left-radius: 6px; border-bottom-left-radius: 6px }
.bar.last { margin-right: 1px; border-top-right-radius: 6px; border-bottom-right-radius: 6px }
.label {
  --room: var(--week-room);
  position: absolute; z-index: 1; inset: 0 auto 0 0; width: calc(var(--room) * 100%);
  padding: 0 1px 0 3px; overflow: clip; pointer-events: none;
  color: white; font-size: .62rem; line-height: .78rem; font-weight: 600;
}

/* Only the browser knows whether a name fits, in its font and on its paper. One that needs a third
   line makes .names taller than the bar, and so does a word that's too wide, which drops below the
   strut. If it's taller at all, it slides up by its whole height, and the short name that hangs
   under it comes into view. */
.names {
  position: relative; display: flex; flex-wrap: wrap; align-items: center;
  translate: 0 clamp(-100%, (1.7rem - 100%) * 1000, 0%);
}
.names::before { content: ""; height: 1.6rem }
.names b { flex: 1 0 min-content; font-weight: inherit; overflow-wrap: normal }
.short { position: absolute; inset: 100% 0 auto; height: 1.6rem; display: grid; align-content: center; justify-content: start; overflow-wrap: anywhere }

/* An agreed stay's frame takes in its dates. It's a border, so it prints even if backgrounds don't. */
.planner-night:has(.bar) { cursor: pointer }
.planner-night.agreed::after {
  content: ""; position: absolute; z-index: 1; inset: 0 0 auto; height: 2.7rem;
  border: solid var(--foreground); border-width: 2px 0; pointer-events: none;
}
.planner-night.agreed:has(.first)::after { border-left-width: 2px; border-top-left-radius: 6px; border-bottom-left-radius: 6px }
.planner-night.agreed:has(.last)::after { border-right-width: 2px; border-top-right-radius: 6px; border-bottom-right-radius: 6px }
.agreed .date { display: flex; justify-content: center; align-items: center; padding-top: 2px }
.agreed .date :global(svg) { flex: none; width: .6rem; height: .6rem; stroke-width: 3; color: var(--foreground) }

/* A closed night's cross is drawn in lines, for the same reason. */
.closed { display: grid; place-items: center; font-size: 1.35rem; color: var(--foreground) }
.closed :global(svg) { max-width: 100%; stroke-width: 1.5 }

.key { display: flex; align-items: center; gap: .5rem; margin-block: -.4rem; font-size: .8rem; color: var(--muted-foreground) }
.short-names { flex-wrap: wrap; gap: 0 .9rem; font-size: .72rem; overflow-wrap: anywhere }

@container (width > 46rem) {
  .planner { display: block }
  .planner-weekdays, .planner-month { display: grid; grid-template-columns: 2.5rem repeat(37, minmax(0, 1fr)) }
  .month-weekdays { display: none }
  .planner-weekdays :first-child { grid-column-start: 2 }
  .planner-month { border-top: 1px solid var(--border) }
  .planner-month h3 { grid-column: 1; align-self: center; font-size: .95rem }
  .month-weekdays + .planner-night { grid-column-start: calc(var(--offset) + 2) }
  .label { --room: var(--month-room) }
}

.holidays, .stay-lists { display: grid; gap: 1rem; grid-template-columns: repeat(auto-fit, minmax(13rem, 1fr)) }
.holidays { margin: 0 }
.holidays div { display: block; padding: .7rem .9rem; border-radius: var(--radius); background: var(--wash) }
.holidays dt { font: 700 1.05rem var(--font-heading); color: var(--festive) }
.holidays small { font: .75rem var(--font-sans); color: var(--muted-foreground) }
.holidays dd { margin: .15rem 0 0; font-size: .82rem; overflow-wrap: anywhere }

.stay-lists section { max-width: 22rem }
.stay-lists h3 { display: flex; align-items: center; gap: .5rem; font-size: 1.05rem }
.stay-lists p { padding-bottom: .4rem; border-bottom: 2px solid var(--household); font-size: .8rem }
.stay-lists ul { margin: 0; padding: 0; list-style: none }
.stay-lists li {
  display: grid; grid-template-columns: 1fr auto; align-items: center; gap: 0 .25rem;
  margin: 0; padding: .2rem 0; border-bottom: 1px solid var(--border); font-size: .8rem; line-height: 1.25;
}
.stay-lists li.agreed { font-weight: 600 }
.stay-lists small { grid-area: 2 / 1; font-weight: 400; font-size: .72rem; white-space: nowrap; color: var(--muted-foreground) }

@media print {
  .planner-night { height: 2.75rem }
  .key { margin-block: -.25rem }
  .holidays { break-before: page }
  .stay-lists section { break-inside: avoid }
  .stay-lists li { display: flex; padding: .05rem 0; line-height: inherit }
  .stay-lists small { margin-left: auto }
}
