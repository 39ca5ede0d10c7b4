// How good a division is, beside the best that there could be. No claim covers that, since one
// short stay for each household would keep them all.
import ./division { Division, Lengths, Stay, StayLength, Terms }
import ./envy { stay_weight }
import ./sketches { drawn_year, own_points, settled, terms_of }
import ./wishes { total_weight }

fn worst_points(made: Division) -> Int { own_points(made).min() else panic("there's no household") }

// The most that the worst off could have, by trying every way to add stays from this night on.
fn best_possible(made: Division, from: Int) -> Int {
  if from == made.terms.nights { return worst_points(made) }
  var best = best_possible(made, from + 1)
  for household in 0..made.terms.wishes.size {
    for to in from + 1..=made.terms.nights {
      stay = Stay { household, from, to }
      if stay_weight(made.terms, household, stay) == 0 { continue }
      var next = copy made
      if next.add(stay) { best = max(best, best_possible(next, to)) }
    }
  }

  best
}

test "a holiday that's all that anyone wants is shared as fairly as it can be" {
  (households, nights, shortest) = (each(2..=4), each(2..=5), StayLength(each(1..=7)))
  year = ".".repeat(shortest) + "L".repeat(nights) + ".".repeat(shortest)
  terms = terms_of(List.filled(households, year), shortest: shortest, longest: each(shortest, 10))
  expect worst_points(settled(terms).made) == best_possible(Division(terms), 0)
}

// Points that the worst-off household couldn't beat even if stays were of any length.
//
// Give each household a part of the say. The worst off has no more than the average of everyone's
// points by say, and that average is greatest when each night goes to whoever adds most to it. So
// any parts give a ceiling, and shifting the say toward those who got least finds a low one.
fn ceiling(terms: Terms) -> F64 {
  points = terms.wishes.map(painted => {
    total = F64(total_weight(painted))
    painted.map(wish => 1000.0 * F64(wish.weight) / total)
  })

  households = List.filled_by(points.size, household => Int(household))
  var say = List.filled(points.size, 1.0), lowest = 1000.0
  for round in 0..200 {
    var got = List.filled(points.size, 0.0)
    for night in 0..terms.nights {
      keenest = households.max_by(it => say[it] * points[it][night]) else panic("there's nobody")
      got[keenest] += points[keenest][night]
    }

    lowest = min(lowest, households.sum(it => say[it] * got[it]) / say.sum())
    for it in households { say[it] *= (-0.003 * got[it] / F64(round + 3)).exp() }
  }

  lowest
}

test "the ceiling is what can be had when nights are simply shared out" {
  expect 500.0 <= ceiling(terms_of(["wwww", "LLLL"])) < 501.0
  expect 666.6 <= ceiling(terms_of(["wwww", "LL.."])) < 670.0
  expect ceiling(terms_of(["ww..", "..LL"])).round() == 1000.0
}

// The ceiling ignores the length of a stay, so it's further out of reach as that's more confined.
test "the worst-off household of a drawn year comes close to the ceiling" {
  set_time_limit(120s)
  (lengths, part) = each(
    (Lengths { shortest: 1, longest: 28 }, 0.99),
    (Lengths { shortest: 2, longest: 10 }, 0.93),
    (Lengths { shortest: 7, longest: 14 }, 0.88),
  )
  terms = drawn_year(each(0..10), each(2, 4, 6, 8), 14, lengths)
  most = ceiling(terms)
  expect part * most <= F64(worst_points(settled(terms).made)) <= most + 0.5
}

test "households that all want the whole year get equal parts of it, to the night" {
  (households, longest) = (each(2..=8), StayLength(each(10, 28)))
  made = settled(terms_of(List.filled(households, "w".repeat(365)), longest: longest)).made
  for household in 0..households {
    expect made.stays_of(household).sum(stay => stay.nights()) >= 365 / households
  }
}
