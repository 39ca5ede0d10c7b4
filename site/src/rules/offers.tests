import ./sketches { divided, terms_of }

fn spans(offered: [Offer]) -> List<(Int, Int)> {
  offered.map(offer => (offer.move.taken.from, offer.move.taken.to))
}

test "a blank night may fill out a stay, and an impossible one may not" {
  market = Market(Division(terms_of(["..Lx.w."])))
  expect spans(market.offers_to(0)) == [(1, 3), (4, 6), (5, 7)]
}

test "two weekends don't bring the week between them" {
  market = Market(Division(terms_of(["ww.....ww"], longest: 14)))
  expect market.offers_to(0).all(offer => offer.move.taken.nights() == 2)
}

test "taking the middle of a stay leaves its two ends" {
  market = Market(divided(terms_of(["wwwwww", "..LL.."], longest: 6), "AAAAAA"))
  offer = market.offer(Stay { household: 1, from: 2, to: 4 })
  expect offer.move.kept.map(stay => (stay.from, stay.to)) == [(0, 2), (4, 6)]
  expect offer.gains == [-2, 10]
}

test "a stay that's cut too short moves over if there's room, and is lost if there isn't" {
  terms = terms_of(["..LL..", "..LL..", "ww...."])
  taken = Stay { household: 1, from: 3, to: 5 }
  expect Market(divided(terms, "..AA..")).offer(taken).gains == [-5, 5, 0]
  expect Market(divided(terms, "CCAA..")).offer(taken).gains == [-10, 5, 0]
}
