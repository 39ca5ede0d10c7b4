.controls { display: flex; align-items: center; gap: .4rem }
.controls .primary { min-width: 5.5rem }
.controls input { flex: 1; min-width: 0 }

.story { display: grid; align-content: start; min-height: 5.4rem; padding: .6rem .9rem; border-radius: var(--radius); background: var(--wash) }
.story small { color: var(--muted-foreground) }
.story span { font: 1.1rem / 1.3 var(--font-heading) }

.pictures { display: grid; gap: 1.5rem; grid-template-columns: repeat(auto-fit, minmax(min(20rem, 100%), 1fr)) }
.scores { display: flex; flex-wrap: wrap; justify-content: center; gap: .4rem 1.75rem; margin: 0; padding: 0; list-style: none }
.scores li { display: flex; align-items: center; gap: .4rem; margin: 0 }
.scores b { min-width: 2.2rem; font-variant-numeric: tabular-nums }
.key { display: flex; justify-content: center; align-items: center; gap: .4rem; font-size: .8rem; color: var(--muted-foreground) }
