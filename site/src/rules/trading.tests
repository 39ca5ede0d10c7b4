import ../families { three_in_july }
import ./division { Lengths, StayLength }
import ./example { example_plan }
import ./sketches {
  agreeing, drawn_crowd, drawn_summer, drawn_year, own_points, settled, sketch_of, terms_of,
  with_drawn_stays,
}
import ./wishes { Wish }

fn outcome(sketches: [Str]) -> Text { sketch_of(settled(terms_of(sketches)).made) }

test "households that want different nights get them, and the rest stay free" {
  expect outcome(["LLL.......", ".....www.."]) == "AAA..BBB.."
}

test "two households that long for the same Easter split it" {
  expect outcome(["..LLLL..", "..LLLL.."]) == "..BBAA.."
}

test "a third household gets the middle of Easter, when the other two can move over" {
  expect outcome(List.filled(3, "..LLLL..")) == ".BBCCAA."
}

// README.md gives this as its example of how ties are settled.
test "of four households that want only Easter, the third gets the most and the fourth nothing" {
  made = settled(terms_of(List.filled(4, "..LLLL.."), longest: 10)).made
  expect own_points(made) == [250, 250, 500, 0]
}

test "two households that stay for a week change over in the middle of Easter" {
  terms = terms_of(List.filled(2, "........LLLL........"), shortest: 7, longest: 7)
  expect own_points(settled(terms).made) == [500, 500]
}

test "a night that's too few for a stay is filled out, but never with an impossible one" {
  expect outcome(["xL.", "..."]) == ".AA"
  expect outcome(["xLx", "..."]) == "..."
}

test "a stay that can't be split goes to the household that has nothing else" {
  expect outcome(["LLxww", "LLxxx"]) == "BB.AA"
}

test "a bargain of two offers is made when neither would be made alone" {
  made = sketches.divided(terms_of(["wwxLL", "LLxww"]), "AA.BB")
  var search = Trading { made, steps: [] }
  expect search.step() and sketch_of(search.made) == "BB.AA"
}

test "nothing is divided if nobody wants anything" { expect outcome(["....", "xx.."]) == "...." }

type Short = Int where 1 <= it <= 4

fn three_households(nights: [(Wish, Wish, Wish)], shortest: Short, extra: Short) -> Terms {
  Terms {
    nights: nights.size,
    lengths: Lengths { shortest, longest: shortest + extra - 1 },
    wishes: [nights.map(it => it.0), nights.map(it => it.1), nights.map(it => it.2)],
  }
}

// The stays of the shortest length that a household wants, and that nothing stands in the way of.
fn left_free(made: Division) -> List<Stay> {
  shortest = made.terms.lengths.shortest
  var found = List<Stay>()
  for household, painted in made.terms.wishes {
    for from in 0..=painted.size - shortest {
      stay = Stay { household, from, to: from + shortest }
      is_wanted = painted[from..stay.to].any(wish => wish.weight > 0)
      is_open = made.terms.allows(stay) and not made.stays.any(other => stay.clashes_with(other))
      if is_wanted and is_open { found.push(stay) }
    }
  }

  found
}

fn worst_lot_at_each_step(terms: Terms) -> List<Int> {
  var search = Trading(terms), worst = List<Int>()
  while search.step() {
    worst.push(lots(search.made).min() else panic("there's no household"))
  }

  worst
}

test "the worst lot never falls, and no wanted stay is left free" (
  nights: List<(Wish, Wish, Wish)>,
  shortest: Short,
  extra: Short,
) {
  terms = three_households(nights, shortest, extra)
  worst = worst_lot_at_each_step(terms)
  expect worst == worst.sorted()
  expect left_free(settled(terms).made) == []
}

test "longing for every night that you want changes nobody's stays" (
  nights: List<(Wish, Wish, Wish)>,
  shortest: Short,
  extra: Short,
) {
  var modest = three_households(nights, shortest, extra)
  var eager = three_households(nights, shortest, extra)
  modest.wishes[1] = nights.map(it => if it.1 == :longed_for { Wish.welcome } else { it.1 })
  eager.wishes[1] = nights.map(it => if it.1 == :welcome { Wish.longed_for } else { it.1 })
  expect settled(eager).made.stays == settled(modest).made.stays
}

type Households = Int where 1 <= it <= 8
type StrokeLength = Int where 1 <= it <= 90

// The search panics if it proposes a trade that's refused, so these look for that too.
test "any family that the page allows is given a year with no wanted stay left free" (
  seed: u16,
  households: Households,
  stroke: StrokeLength,
  lengths: Lengths,
) {
  set_time_limit(120s)
  expect left_free(settled(drawn_year(seed, households, stroke, lengths)).made) == []
}

test "eight households are given a year with no wanted stay left free, at every shortest stay" {
  set_time_limit(120s)
  shortest = StayLength(each(1..=28))
  lengths = Lengths { shortest, longest: each(shortest, 28) }
  expect left_free(settled(drawn_year(shortest, 8, 3 * shortest, lengths)).made) == []
}

test "in a whole year, longing for every night that you want changes nobody's stays" (
  seed: u16,
  households: Households,
  stroke: StrokeLength,
  lengths: Lengths,
) {
  set_time_limit(120s)
  var modest = drawn_year(seed, households, stroke, lengths)
  var eager = drawn_year(seed, households, stroke, lengths)
  (who, painted) = (Int(seed) % households, copy modest.wishes[Int(seed) % households])
  modest.wishes[who] = painted.map(wish => if wish == :longed_for { Wish.welcome } else { wish })
  eager.wishes[who] = painted.map(wish => if wish == :welcome { Wish.longed_for } else { wish })
  expect settled(eager).made.stays == settled(modest).made.stays
}

test "trading goes on while it's still lifting the worst off of four households" {
  expect valuations(settled(drawn_summer(8, 4)).made).all(seen => seen.own >= 360)
}

test "a family that shares a summer runs out of fairer trades before it reaches the limit" {
  set_time_limit(120s)
  expect next_moves(settled(drawn_summer(each(0..4), each(4, 6, 8))).made, true) is none
}

fn after_trades(trades: Size, made: Division) -> Trading {
  trade = settled(terms_of(["LLLL", "LLLL"])).steps.last() else panic("there's no step")
  var search = Trading { made, steps: List.filled(trades, trade) }
  while search.step() {}
  search
}

test "a year that could be traded further stops at 300 trades, with no wanted stay left free" {
  search = after_trades(200, Division(drawn_year(4, 8, 90, Lengths { shortest: 1, longest: 10 })))
  expect search.steps.count(step => step.is_trade()) == 300
  expect next_moves(search.made, true) is not none
  expect left_free(search.made) == []
}

test "a free stay is still picked after the last trade that's allowed" {
  made = sketches.divided(terms_of(["wwxLLxww", "LLxwwxxx"]), "AA.BB...")
  (trades, expected) = each((299, "BB.AA.AA"), (300, "AA.BB.AA"))
  expect sketch_of(after_trades(trades, made).made) == expected
}

test "as many households come as in any division, even when the trades run out" {
  terms = drawn_crowd(each(0..300))
  made = after_trades(each(299, 300), Division(terms)).made
  expect sketches.how_many_come(made) == sketches.most_who_could_come(terms)
}

test "the last trades go to lifting the worst off in a row, before those who are better off" {
  var terms = drawn_summer(each(0..3), 4)
  terms.lengths = Lengths { shortest: 7, longest: 14 }
  for edit painted in terms.wishes { painted[..35].fill(:impossible) }
  for _ in 0..4 {
    terms.wishes.push(sketches.painted((".".repeat(7) + "L".repeat(21)).pad_end(365, '.')))
  }

  search = after_trades(294, Division(terms))
  expect next_moves(search.made, true) is not none
  expect valuations(search.made)[4..].map(seen => seen.own).sorted() == [143, 190, 333, 333]
}

// Even if nights could be cut into pieces, and stays were of any length, 524 would be the limit.
test "the example's worst-off household comes within 3% of the most that it could have" {
  made = settled(example_plan(2027).terms()).made
  expect valuations(made).all(seen => seen.own >= 509)
}

fn outcome_around(sketches: [Str], agreed: Str) -> Text {
  sketch_of(settled(agreeing(terms_of(sketches), agreed)).made)
}

test "an agreed stay counts, so its household gets less of the rest" {
  expect outcome_around(List.filled(2, "LLLL..LLLL"), "AAAA......") == "AAAA..BBBB"
}

test "an agreed stay isn't traded, lengthened or run on from, however much that would help" {
  expect outcome_around(["wwxLL", "LLxww"], "AA.BB") == "AA.BB"
  expect outcome_around(["LLLx"], "AA..") == "AA.."
  expect outcome_around(["LLLLL"], "AA...") == "AA.AA"
}

test "a household whose other stays are all agreed may push a row along, as if it had no others" {
  holiday = ".".repeat(7) + "L".repeat(21) + ".".repeat(7)

  // The last household is the worst off for good, so the others don't get to push as that.
  hopeless = "x".repeat(35) + "w".repeat(64) + "xL".repeat(60)
  year = holiday.pad_end(hopeless.size, '.')
  terms = terms_of(List.filled(4, year) + [hopeless], shortest: 7, longest: 14)
  agreed = ".".repeat(36) + "AAAAAAABBBBBBBCCCCCCCDDDDDDD".repeat(2) + "EEEEEEE"
  points = own_points(settled(agreeing(terms, agreed)).made)
  expect points.sorted() == [19, 143, 190, 333, 333]
}

test "any family's agreed stays are in every step, and no wanted stay is left free around them" (
  seed: u16,
  households: Households,
  stroke: StrokeLength,
  lengths: Lengths,
) {
  set_time_limit(120s)
  terms = with_drawn_stays(drawn_year(seed, households, stroke, lengths), seed, 40)
  search = settled(terms)
  expect search.steps.all(step => terms.agreed.all(stay => step.stays.has(stay)))
  expect left_free(search.made) == []
}

test "around agreed stays, as many households come as could when the trades have run out" {
  seed = each(0..300)
  terms = with_drawn_stays(drawn_crowd(seed), seed + 1000, 3)
  made = after_trades(300, Division(terms)).made
  expect sketches.how_many_come(made) == sketches.most_who_could_come(terms)
  expect left_free(made) == []
}

test "a swap is a trade, so none is made after the last that's allowed" {
  unpicked = Division(three_in_july().terms())
  (trades, points) = each((298, [500, 500, 667]), (299, [500, 333, 333]))
  expect own_points(after_trades(trades, unpicked).made) == points
}

// The figures are those of the page from before stays could be agreed.
test "with nothing agreed, every pick and trade before the first swap is as it always was" {
  expect fingerprint(example_plan(2027).terms()) == 824143812
  expect List.filled_by(300, seed => fingerprint(drawn_crowd(seed))).sum() == 131180788487
  years = List.filled_by(6, it => drawn_year(it, 3 + it, 14, Lengths {
    shortest: StayLength(1 + it),
    longest: 12,
  }))

  expect years.sum(terms => fingerprint(terms)) == 2471170357
}

fn fingerprint(terms: Terms) -> Int {
  var sum = 0
  for step in settled(terms).steps {
    if step.kind() == :swap { break }
    for stay in step.stays {
      sum = (sum * 31 + stay.household + 8 * stay.from + 3000 * stay.to) % 1_000_000_007
    }
  }

  sum
}
