// A household is left out if it wants some night, and gets no night that it wants.
import ../families { days }
import ./dates { Span }
import ./division { Division, Lengths, Stay, StayLength, Terms }
import ./envy { share_weight, valuations }
import ./sketches {
  agreeing, drawn_crowd, drawn_year, how_many_come, most_who_could_come, own_points, settled,
  terms_of, with_drawn_stays,
}
import ./wishes { Wish }

fn longing_for(span: Span, otherwise: Wish = :blank) -> List<Wish> {
  List.filled_by(365, night => if span.covers(night) { Wish.longed_for } else { otherwise })
}

fn divided_year(wishes: List<List<Wish>>, shortest: StayLength, longest: StayLength) -> Division {
  settled(Terms { nights: 365, lengths: Lengths { shortest, longest }, wishes }).made
}

fn ranked_points(made: Division) -> List<Int> { own_points(made).sorted() }

fn nights_taken(made: Division) -> List<Span> {
  made.stays.map(stay => Span { from: stay.from, to: stay.to }).sorted_by(span => span.from)
}

test "four households share six nights, since the first stay can begin a night early" {
  made = divided_year(List.filled(4, longing_for(days(7, 10, 15))), 2, 10)
  expect nights_taken(made) == [days(7, 9, 10), days(7, 11, 12), days(7, 13, 14), days(7, 15, 16)]
  expect ranked_points(made) == [167, 167, 333, 333]
}

test "four households share three weeks in stays of a week, and the two at the ends do alike" {
  made = divided_year(List.filled(4, longing_for(days(7, 10, 30))), 7, 14)
  expect made.stays.map(stay => stay.nights()) == [7, 7, 7, 7]
  expect ranked_points(made) == [143, 190, 333, 333]
}

test "eight households share a fortnight in stays of two nights" {
  made = divided_year(List.filled(8, longing_for(days(7, 10, 23))), 2, 2)
  expect ranked_points(made) == [71, 71, 143, 143, 143, 143, 143, 143]
}

test "four households all come, though that takes another order" {
  wanted = [days(7, 18, 20), days(7, 15, 20), days(7, 13, 15), days(7, 12, 20)]
  expect not ranked_points(divided_year(wanted.map(span => longing_for(span)), 3, 10)).has(0)
}

test "a household that can't be served at all costs the others nothing" {
  var wishes = List.filled(4, longing_for(days(7, 10, 15)))
  ed = each(0, 4)
  wishes.insert(ed, longing_for(days(3, 3, 3), otherwise: :impossible))
  made = divided_year(wishes, 2, 10)
  expect made.stays_of(ed) == []
  expect nights_taken(made) == [days(7, 9, 10), days(7, 11, 12), days(7, 13, 14), days(7, 15, 16)]
  expect ranked_points(made) == [0, 167, 167, 333, 333]
}

test "nobody is fitted in by an impossible night, and whoever is left out envies the rest" {
  made = divided_year(List.filled(4, longing_for(days(7, 10, 15), otherwise: :impossible)), 2, 10)
  expect ranked_points(made) == [0, 333, 333, 333]
  expect valuations(made).filter(seen => seen.own == 0).map(seen => seen.envied.size) == [3]
}

test "in a row of shortest stays, the two at the ends split what the others leave of a holiday" {
  (households, shortest) = (each(2..=8), StayLength(each(2, 3, 7)))
  left = each(2..=2 * shortest)
  holiday = (households - 2) * shortest + left
  year = ".".repeat(shortest) + "L".repeat(holiday) + ".".repeat(shortest)
  made = settled(terms_of(List.filled(households, year), shortest: shortest, longest: 14)).made
  nights = List.filled_by(households, it => share_weight(made, it, it) / 5).sorted()
  expect nights == [left / 2, left - left / 2] + List.filled(households - 2, Int(shortest))
}

test "the worst off of those who are served is lifted, though it has a stay elsewhere too" {
  holiday = ".".repeat(7) + "L".repeat(21) + ".".repeat(14)
  var sketches = List.filled(4, holiday + ".".repeat(21)) + ["xL" + "x".repeat(61)]
  for it in 0..3 {
    sketches[it] = holiday + ".".repeat(7 * it) + "w" + ".".repeat(20 - 7 * it)
  }

  made = settled(terms_of(sketches, shortest: 7, longest: 14)).made
  expect List.filled_by(5, it => share_weight(made, it, it) / 5).sorted() == [0, 3, 4, 7, 7]
}

expect most_who_could_come(terms_of(List.filled(5, ".LLLLLL."))) == 4
expect most_who_could_come(terms_of(List.filled(5, "xLLLLLLx"))) == 3
expect most_who_could_come(terms_of(["xLx.", "....", "...w"])) == 1

test "in a crowded holiday, as many households come as in any division of it" {
  terms = drawn_crowd(each(0..1000))
  expect how_many_come(settled(terms).made) == most_who_could_come(terms)
}

// Short strokes leave few places where a stay fits between a household's impossible nights.
test "in a year with few places for a stay, as many come as in any division of it" {
  shortest = StayLength(each(14, 21, 28))
  terms = drawn_year(each(0..10), 8, 4, Lengths { shortest, longest: 28 })
  expect how_many_come(settled(terms).made) == most_who_could_come(terms)
}

// Four households long for 10 to 15 July, and the first has these nights agreed.
fn around(agreed: Span) -> Division {
  settled(Terms {
    nights: 365,
    lengths: Lengths { shortest: 2, longest: 10 },
    wishes: List.filled(4, longing_for(days(7, 10, 15))),
    agreed: [Stay { household: 0, from: agreed.from, to: agreed.to }],
  }).made
}

test "other households are fitted in on both sides of an agreed stay" {
  made = around(days(7, 11, 12))
  expect nights_taken(made) == [days(7, 9, 10), days(7, 11, 12), days(7, 13, 14), days(7, 15, 16)]
  expect valuations(made)[0].own == 333 and ranked_points(made) == [167, 167, 333, 333]
}

test "an agreed stay isn't shortened, even to let a household in" {
  made = around(days(7, 11, 13))
  expect nights_taken(made) == [days(7, 9, 10), days(7, 11, 13), days(7, 14, 15)]
  expect valuations(made)[0].own == 500 and ranked_points(made) == [0, 167, 333, 500]
}

expect most_who_could_come(agreeing(terms_of(List.filled(4, ".LLLLLL.")), "..AAA...")) == 3
expect most_who_could_come(agreeing(terms_of(["..LLx"]), "AA...")) == 0
expect most_who_could_come(agreeing(terms_of(["..LL."]), "AA...")) == 1

test "around agreed stays, as many households come as in any division that has them" {
  seed = each(0..1000)
  terms = with_drawn_stays(drawn_crowd(seed), seed + 1000, each(1, 4))
  expect how_many_come(settled(terms).made) == most_who_could_come(terms)
}
