import ./division { Lengths }
import ./example { example_plan }
import ./sketches { settled, sketch_of, terms_of }
import ./wishes { Wish }

fn outcome(sketches: [Str]) -> Text { sketch_of(settled(terms_of(sketches)).made) }

test "households that want different nights get them, and the rest stay free" {
  expect outcome(["LLL.......", ".....www.."]) == "AAA..BBB.."
}

test "two households that long for the same Easter split it" {
  expect outcome(["..LLLL..", "..LLLL.."]) == "..BBAA.."
}

test "a night that's too few for a stay is filled out, but never with an impossible one" {
  expect outcome(["xL.", "..."]) == ".AA"
  expect outcome(["xLx", "..."]) == "..."
}

test "a stay that can't be split goes to the household that has nothing else" {
  expect outcome(["LLxww", "LLxxx"]) == "BB.AA"
}

test "a swap is made when neither half of it would be" {
  made = sketches.divided(terms_of(["wwxLL", "LLxww"]), "AA.BB")
  var search = Trading { made, steps: [] }
  expect search.step() and sketch_of(search.made) == "BB.AA"
}

test "nothing is divided if nobody wants anything" { expect outcome(["....", "xx.."]) == "...." }

type Short = Int where 1 <= it <= 4

fn three_households(nights: [(Wish, Wish, Wish)], shortest: Short, extra: Short) -> Terms {
  Terms {
    nights: nights.size,
    lengths: Lengths { shortest, longest: shortest + extra - 1 },
    wishes: [nights.map(it => it.0), nights.map(it => it.1), nights.map(it => it.2)],
  }
}

test "the worst lot never falls, and no wanted stay is left free" (
  nights: List<(Wish, Wish, Wish)>,
  shortest: Short,
  extra: Short,
) {
  var search = Trading(three_households(nights, shortest, extra)), worst = 0
  while search.step() {
    now = lots(search.made).min() else 0
    expect now >= worst
    worst = now
  }

  for household, painted in search.made.terms.wishes {
    for from in 0..=nights.size - shortest {
      if painted[from..from + shortest].all(wish => wish.weight == 0) { continue }
      var fuller = copy search.made
      expect not fuller.add(Stay { household, from, to: from + shortest })
    }
  }
}

test "longing for every night that you want changes nobody's stays" (
  nights: List<(Wish, Wish, Wish)>,
  shortest: Short,
  extra: Short,
) {
  var modest = three_households(nights, shortest, extra)
  var eager = three_households(nights, shortest, extra)
  modest.wishes[1] = nights.map(it => if it.1 == :longed_for { Wish.welcome } else { it.1 })
  eager.wishes[1] = nights.map(it => if it.1 == :welcome { Wish.longed_for } else { it.1 })
  expect settled(eager).made.stays == settled(modest).made.stays
}

// Even if nights could be cut into pieces, and stays were of any length, 524 would be the limit.
test "the example's worst-off household comes within 3% of the most that it could have" {
  made = settled(example_plan(2027).terms()).made
  expect valuations(made).all(seen => seen.own >= 509)
}
