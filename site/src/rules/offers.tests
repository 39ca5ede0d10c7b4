import random
import ./division { Lengths, StayLength }
import ./envy { share_weight }
import ./fairness { moved, traded }
import ./sketches { divided, drawn_crowd, settled, sketch_of, terms_of }

fn nights_offered(offered: [Offer]) -> List<(Int, Int)> {
  offered.map(offer => (offer.move.taken.from, offer.move.taken.to))
}

test "a blank night may fill out a stay, and an impossible one may not" {
  market = Market(Division(terms_of(["..Lx.w."])))
  expect nights_offered(market.offers_to(0)) == [(1, 3), (4, 6), (5, 7)]
}

test "two weekends don't bring the week between them" {
  market = Market(Division(terms_of(["ww.....ww"], longest: 14)))
  expect market.offers_to(0).all(offer => offer.move.taken.nights() == 2)
}

test "taking the middle of a stay leaves its two ends" {
  market = Market(divided(terms_of(["wwwwww", "..LL.."], longest: 6), "AAAAAA"))
  offer = market.offer(Stay { household: 1, from: 2, to: 4 })
  expect offer.move.kept.map(stay => (stay.from, stay.to)) == [(0, 2), (4, 6)]
  expect offer.gains == [-2, 10]
}

test "a stay that's cut too short moves over if there's room, and is lost if there isn't" {
  terms = terms_of(["..LL..", "..LL..", "ww...."])
  taken = Stay { household: 1, from: 3, to: 5 }
  expect Market(divided(terms, "..AA..")).offer(taken).gains == [-5, 5, 0]
  expect Market(divided(terms, "CCAA..")).offer(taken).gains == [-10, 5, 0]
}

test "a push moves each stay in a row along, until one can be shortened or has to be lost" {
  (wishes, before, after) = each(
    ("wwwwwwww", ".AABBCC.", "DDAABBCC"),
    ("wwwwwwww", ".AABBBCC", "DDAABBCC"),
    ("wwwwwwwx", ".AABBCC.", "DDAABB.."),
    ("wwwwwwww", ".AABBAA.", "DDAABBAA"),
  )
  made = divided(terms_of(List.filled(4, wishes)), before)
  offer = Market(made, may_push: true).offer(Stay { household: 3, from: 0, to: 2 })
  expect moved(made, offer.move).map(sketch_of) == after
}

test "every push keeps the rules, and gains or costs what it says" {
  made = settled(drawn_crowd(each(0..200))).made
  market = Market(made, may_push: true)
  for household in 0..made.terms.wishes.size {
    for offer in market.offers_to(household) {
      after = moved(made, offer.move) else panic("the push breaks a rule")
      for it, gain in offer.gains {
        expect share_weight(after, it, it) == share_weight(made, it, it) + gain
      }
    }
  }
}

// A fortnight in which each household longs for a few nights near the middle.
fn drawn_holiday(seed: Int) -> Terms {
  var rng = random.new(seed), wishes = List<List<Wish>>()
  for _ in 0..rng.between(2, 4) {
    var painted = List.filled(14, Wish.blank)
    (first, other) = (rng.between(4, 6), rng.below(12))
    painted[first..first + rng.between(2, 5)].fill(:longed_for)
    painted[other..other + 2].fill(Wish.all[rng.below(4)])
    wishes.push(painted)
  }

  shortest = StayLength(rng.between(2, 4))
  Terms { nights: 14, lengths: Lengths { shortest, longest: shortest + rng.below(5) }, wishes }
}

// Only some stays are offered, to save time. This tries all of those that the rules allow.
fn fairer_by_one_move(made: Division) -> List<Text> {
  market = Market(made)
  var found = List<Text>()
  for household in 0..made.terms.wishes.size {
    for from in 0..made.terms.nights {
      for to in from + 1..=made.terms.nights {
        taken = Stay { household, from, to }
        if not made.terms.allows(taken) { continue }
        if traded(made, [market.offer(taken).move]) is some(after) { found.push(sketch_of(after)) }
      }
    }
  }

  found
}

test "when a holiday has been divided, no household could make it fairer by taking a stay" {
  expect fairer_by_one_move(settled(drawn_holiday(each(0..500))).made) == []
}
