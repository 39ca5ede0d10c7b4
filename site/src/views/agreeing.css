.padlock {
  display: grid; place-items: center; flex: none; grid-area: 1 / 2 / 3; width: 1.9rem; height: 1.9rem; min-height: 0; padding: 0;
  border: 1px solid var(--border); border-radius: 6px; font-size: .9rem; color: var(--muted-foreground);
}
.padlock:hover { border-color: var(--foreground) }
.padlock.agreed { border-color: var(--foreground); background: var(--foreground); color: var(--paper) }

@media screen and (pointer: coarse) {
  .padlock { width: 2.5rem; height: 2.5rem; font-size: 1rem }
}

/* On paper it's only a mark, which has to show even if backgrounds aren't printed. */
@media print {
  .padlock { visibility: hidden; width: 1rem; height: 1rem; border: 0 }
  .padlock.agreed { visibility: visible; background: none; color: var(--foreground) }
}
