@import "stet/look";

@palette { color: #2c5a50; gray: warm }

:root {
  --font-heading: "Iowan Old Style", "Palatino Linotype", Palatino, Georgia, "Liberation Serif", serif;
  --radius: 10px;
  /* Whatever gets the focus is scrolled this far into the window, so the brushes don't cover it. */
  --below-brushes: 9rem;
  --ground: light-dark(#f3ede1, #171a18);
  --paper: light-dark(#fffdf8, #212522);
  --wash: light-dark(#f5efe3, #2c312d);
  --festive: light-dark(#b3302a, #ff9a8c);
}

html, body { background: var(--ground) }
h1, h2, h3 { font-family: var(--font-heading); letter-spacing: 0; overflow-wrap: anywhere }

/* White text can be read on each household's color. */
.color-lake { --household: #2f6cad }
.color-pine { --household: #3f7d44 }
.color-clay { --household: #b9561f }
.color-plum { --household: #8450a5 }
.color-teal { --household: #0e7f88 }
.color-ochre { --household: #8c6d0c }
.color-berry { --household: #b83a75 }
.color-slate { --household: #5d6874 }
.dot { display: inline-block; flex: none; width: .7rem; height: .7rem; border-radius: 50%; background: var(--household) }

/* The marks of an agreed stay and a closed night, as a key shows them. */
.agreed-key, .closed-key {
  display: inline-grid; place-items: center; flex: none; width: 1.9rem; height: 1.25rem;
  border: 2px solid var(--foreground); border-radius: 6px; font-size: .7rem; color: var(--foreground);
}
.closed-key { border: 0; font-size: 1.25rem }

.wish-longed_for { background: #c93f38; color: white }
.wish-welcome { background: light-dark(#f8d788, #cfae62); color: #43300a }
.wish-blank { background: var(--wash); color: var(--muted-foreground) }
.wish-impossible {
  background: repeating-linear-gradient(135deg, light-dark(#b9c0c6, #4b535a) 0 2px, light-dark(#e1e4e6, #15181a) 2px 5px);
  color: var(--foreground);
}

.app { --margin: max(1rem, 50vw - 44rem) }

.masthead {
  display: flex; flex-wrap: wrap; align-items: center; justify-content: space-between; gap: .75rem 2rem;
  min-height: 6.5rem; padding: 1rem var(--margin); color: #fbf5e8;
  background: url(/shore.svg) 54% 100% / auto 6.5rem no-repeat, linear-gradient(#1b3a3a, #2c554e);
}
.masthead h1 { font-size: 2rem; color: inherit }
.masthead h1 span { font-weight: 400; color: #f6dfa4 }
.masthead p { font-size: .72rem; letter-spacing: .14em; text-transform: uppercase; color: #b9d2c8 }
.masthead .row { --gap: .25rem }
.masthead .share { background: #f6dfa4; color: #1b3a3a }
.masthead .ghost { color: inherit }
.masthead .ghost:hover { background: #fff2 }

.welcome {
  display: flex; flex-wrap: wrap; align-items: center; gap: .4rem 1rem;
  padding: .5rem var(--margin); background: light-dark(#f8e7b8, #3b3420);
}
.welcome.gone { visibility: hidden }

.workspace { display: grid; grid-template-columns: 15rem minmax(0, 1fr); gap: 1rem 1.5rem; padding: 1rem var(--margin) 3rem }
.workspace [role="tablist"] { margin-bottom: .75rem }

.sheet {
  container-type: inline-size; display: grid; grid-template-columns: minmax(0, 1fr); gap: 1.25rem;
  padding: 1.25rem 1.5rem 1.5rem; border: 1px solid var(--border); border-radius: 14px; background: var(--paper);
}
.sheet-header { display: flex; flex-wrap: wrap; align-items: center; justify-content: space-between; gap: .75rem 1.5rem }
.sheet-header :where(hgroup) h2 { font-size: 1.5rem }
.sheet-header :where(hgroup) p { max-width: 46rem; color: var(--muted-foreground) }

@media screen and (width < 56rem) {
  .masthead { padding-bottom: 3.5rem; background-size: auto 4rem, auto }
  .masthead h1 { font-size: 1.6rem }
  .workspace { grid-template-columns: minmax(0, 1fr); gap: 0; padding-top: .5rem }
  .workspace [role="tablist"] { margin-bottom: .5rem }
  .sheet { padding: 1rem }
}

/* On a phone, all that's above the year has to leave room for January on the first screen. */
@media screen and (width < 30rem) {
  .masthead { row-gap: .25rem; padding-block: .6rem 2.4rem; background-size: auto 2.75rem, auto }
  .masthead p { display: none }
  .welcome { flex-wrap: nowrap; gap: .6rem; margin: 0; font-size: .8rem; line-height: 1.3 }
  .welcome button { flex: none; font-size: inherit }
  .sheet { padding-top: .75rem; gap: 1rem }
}

/* The calendar is printed with the envy table after it. */
.appendix { break-before: page }
@media screen { .appendix { display: none } }

@page { size: landscape; margin: 10mm }

@media print {
  html, body { background: none; print-color-adjust: exact }
  .workspace { display: block; padding: 0 }
  .no-print { display: none !important }
  .sheet { padding: 0; border: 0; background: none; gap: .75rem }
}
