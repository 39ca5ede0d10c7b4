/* A great many runs scroll here, so that the year stays in sight. */
.closed-runs {
  display: flex; flex-wrap: wrap; gap: .4rem 1.25rem; max-height: 30vh; overflow-y: auto;
  margin: -4px; padding: 4px; list-style: none; font-size: .8rem;
}
.closed-runs li { display: flex; align-items: center; gap: .5rem; margin: 0 }
