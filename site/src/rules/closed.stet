// The nights on which the cabin is closed to everyone, which are kept as runs.
import ./dates { Span }
import ./division { Stay }
import ./wishes { Wish }

// Whether these are in a year of so many nights, in its order, with an open night between any two.
pub fn are_runs(runs: [Span], nights: Int) -> Bool {
  claim result
    == ((every run in runs { 0 <= run.from < run.to <= nights }) and every i, a in runs {
      every j, b in runs { i >= j or a.to < b.from }
    })

  for at, run in runs {
    if not (0 <= run.from < run.to <= nights) { return false }
    if at > 0 and run.from <= runs[at - 1].to { return false }
  }

  true
}

pub fn is_closed(runs: [Span], night: Int) -> Bool {
  claim result == any run in runs { run.from <= night < run.to }

  runs.any(run => run.covers(night))
}

// Whether none of a stay's nights is closed.
pub fn is_open_for(stay: Stay, closed: [Span]) -> Bool {
  claim if stay.from < stay.to and every run in closed { run.from < run.to } {
    result == every night in stay.from..stay.to { not is_closed(closed, night) }
  }

  // If a run and the stay share any night, they share the later of their first ones.
  proof if closed.first_where(it => stay.from < it.to and it.from < stay.to) is some(run) {
    prove run.from >= run.to or stay.from >= stay.to or is_closed(closed, max(run.from, stay.from))
  }

  closed.all(run => run.to <= stay.from or stay.to <= run.from)
}

// The runs once `more` is closed too. Any that it touches or overlaps become one with it.
pub fn joined(runs: [Span], more: Span) -> List<Span> {
  require more.from < more.to
  claim every night: Int {
    is_closed(result, night) == (is_closed(runs, night) or more.covers(night))
  }

  var whole = more
  for at, run in runs {
    invariant whole.from <= more.from and more.to <= whole.to
    invariant every night in whole.from..whole.to { more.covers(night) or is_closed(runs, night) }
    invariant every seen in runs[..at] {
      seen.to < more.from
        or more.to < seen.from
        or (whole.from <= seen.from and seen.to <= whole.to)
    }

    if run.to < more.from or more.to < run.from { continue }
    whole = Span { from: min(whole.from, run.from), to: max(whole.to, run.to) }
  }

  runs.filter(run => run.to < more.from) + [whole] + runs.filter(run => more.to < run.from)
}

// A household's wishes as they count. A closed night is as good as impossible, whatever is painted
// on it, so it goes to nobody and is worth nothing.
pub fn counted(painted: [Wish], runs: [Span]) -> List<Wish> {
  claim result.size == painted.size
  claim every night, wish in result {
    wish == if is_closed(runs, night) { Wish.impossible } else { painted[night] }
  }

  var wishes: List<Wish> = painted
  for run in runs { wishes[run.from..run.to].fill(:impossible) }
  wishes
}
