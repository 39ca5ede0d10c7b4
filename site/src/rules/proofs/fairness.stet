// Two fractions that differ do so by at least one part in the product of their totals.
part of fairness

// `p` and `q` are a / s and b / t, each to the nearest part in `full_lot`.
proof fn rounding_keeps_order(a: Int, s: Int, p: Int, b: Int, t: Int, q: Int) {
  require s > 0 and t > 0 and s * t <= full_lot
  require -s < 2 * (p * s - a * full_lot) <= s
  require -t < 2 * (q * t - b * full_lot) <= t
  claim (p < q) == (a * t < b * s)

  // Together, the two roundings move the gap between the fractions by less than one part.
  prove -s * t < (q - p) * (s * t) - (b * s - a * t) * full_lot < s * t
}

spec fn at_most(standing: [Int], level: Int) -> Int { standing.count(lot => lot <= level) }

// If nobody rises past a level, then no fewer are left at or below it, and more if anyone falls to
// it.
proof fn nobody_rises_past(after: [Int], before: [Int], level: Int) {
  require after.size == before.size
  require every at, had in before { had > level or after[at] <= level }
  claim at_most(after, level) >= at_most(before, level)
  claim if any at, had in before { after[at] <= level < had } {
    at_most(after, level) > at_most(before, level)
  }

  if after.size > 0 {
    nobody_rises_past(after[..after.size - 1], before[..after.size - 1], level)
  }
}

// Up to the first lot that has risen, each level has as many at or below it as before. That lot's
// own level has fewer. So whoever falls to a level has changed places with someone who rose past
// it.
proof fn someone_rises_past(
  after: [Int],
  before: [Int],
  ranked_after: [Int],
  ranked_before: [Int],
  first: Int,
  loser: Int,
) {
  require after.size == before.size and 0 <= first < after.size and 0 <= loser < after.size
  require is_permutation(ranked_after, after) and is_permutation(ranked_before, before)
  require every at in first..after.size {
    ranked_after[at] >= ranked_after[first] and ranked_before[at] >= ranked_before[first]
  }

  require ranked_after[..first] == ranked_before[..first]
    and ranked_after[first] > ranked_before[first]
  require after[loser] < before[loser]

  spec level = min(after[loser], ranked_before[first])
  claim any at, had in before { had <= level < after[at] }

  prove at_most(ranked_after, level)
    == at_most(ranked_after[..first], level) + at_most(ranked_after[first..], level)
  prove at_most(ranked_before, level)
    == at_most(ranked_before[..first], level) + at_most(ranked_before[first..], level)
  if every at, had in before { had > level or after[at] <= level } {
    nobody_rises_past(after, before, level)
  }
}

proof fn ranking_protects_losers(
  after: [Int],
  before: [Int],
  ranked_after: [Int],
  ranked_before: [Int],
) {
  require after.size == before.size
  require ranked_after == after.sorted() and ranked_before == before.sorted()
  require ranked_after > ranked_before
  claim gives_way_only_to_the_worse_off(after, before)

  spec first =
    range_list(0, after.size).find_where(at => ranked_after[at] != ranked_before[at]) else 0
  prove ranked_after[..first] == ranked_before[..first]
    and ranked_after[first] > ranked_before[first]
  prove every loser, left in after {
    if left < before[loser] {
      any gainer, had in before { had < after[gainer] and had <= left }
    }
  } by {
    if left < before[loser] {
      someone_rises_past(after, before, ranked_after, ranked_before, first, loser)
    }
  }
}
