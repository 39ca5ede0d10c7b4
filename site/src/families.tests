// Plans for the tests, most of them small enough to work out by hand.
import ./rules/dates { Span, night_of }
import ./rules/division { Lengths, Stay }
import ./rules/plans { Plan }
import ./rules/sketches { drawn_year }

// Dates in the tests are in 2027, unless they say otherwise.
pub fn night_at(month: Int, day: Int) -> Int { night_of(2027, month, day) }

pub fn days(month: Int, first: Int, last: Int) -> Span {
  Span.between(night_at(month, first), night_at(month, last))
}

pub fn stay_of(household: Int, nights: Span) -> Stay {
  Stay { household, from: nights.from, to: nights.to }
}

// Ann and Bo long for 10 to 23 July, and for nothing else.
pub fn one_fortnight() -> Plan {
  var plan = Plan("The Hut", 2027, ["Ann", "Bo"])
  for household in 0..2 { plan.paint(household, [days(7, 10, 23)], :longed_for) }
  plan
}

pub const anns_booking = stay_of(0, days(7, 10, 19))

// The fortnight, with 10 to 19 July agreed for Ann.
pub fn ann_has_booked() -> Plan { Plan { ..one_fortnight(), agreed: [anns_booking] } }

// The fortnight with nothing agreed, and 10 to 13 July closed.
pub fn partly_closed() -> Plan { Plan { ..one_fortnight(), closed: [days(7, 10, 13)] } }

// Ann longs for 1 to 4 March, and Bo for 10 to 13 July.
pub fn march_and_july() -> Plan {
  var plan = Plan("The Hut", 2027, ["Ann", "Bo"])
  plan.paint(0, [days(3, 1, 4)], :longed_for)
  plan.paint(1, [days(7, 10, 13)], :longed_for)
  plan
}

// Picking and trading leave Bo with 10 to 12 July and Cy with 13 to 15, and both would rather swap.
pub fn three_in_july() -> Plan {
  var plan = Plan("The Hut", 2027, ["Ann", "Bo", "Cy"])
  plan.set_shortest(3)
  for household, nights in [days(7, 14, 17), days(7, 11, 16), days(7, 11, 13)] {
    plan.paint(household, [nights], :longed_for)
  }

  plan
}

pub fn until_may() -> Span { Span.between(night_at(1, 1), night_at(4, 30)) }

pub fn whole_year() -> Span { Span.between(night_at(1, 1), night_at(12, 31)) }

// Ann and Bo long for the same two nights of Easter, which can't be split. Ann's wishes weigh 14
// and Bo's 12, so it's fairer for Bo to have them, and Ann is left with 4 out of 14.
pub fn ann_and_bo() -> Plan {
  var plan = Plan("The Hut", 2027, ["Ann", "Bo"])
  for household in 0..2 {
    plan.paint(household, [days(3, 25, 28)], :impossible)
    plan.paint(household, [days(3, 26, 27)], :longed_for)
  }

  plan.paint(0, [days(6, 29, 30), days(7, 1, 2)], :welcome)
  plan.paint(1, [days(12, 30, 31)], :welcome)
  plan
}

// Ann, Cy and Di each want two nights that can't be split and nothing else, so they get them. Bo
// wants all of those, and keeps only his own two, which weigh 2 out of 24. Ed keeps 4 out of 14.
pub fn five_cousins() -> Plan {
  var plan = Plan("The Hut", 2027, ["Ann", "Bo", "Cy", "Di", "Ed"])
  for household in 0..5 { plan.paint(household, [days(5, 1, 31)], :impossible) }
  (anns, cys, dis) = (days(5, 2, 3), days(5, 12, 13), days(5, 22, 23))
  for (household, nights) in [(0, anns), (2, cys), (3, dis)] {
    plan.paint(household, [nights], :welcome)
  }

  // To Bo, the nights of Ann weigh 6, those of Cy 10 and those of Di 6.
  plan.paint(1, [anns, dis, days(7, 1, 2)], :welcome)
  plan.paint(1, [days(5, 2, 2), cys, days(5, 22, 22)], :longed_for)
  plan.paint(4, [cys], :longed_for)
  plan.paint(4, [days(9, 1, 4)], :welcome)
  plan
}

// As many households as the page allows, with wishes for every part of a leap year.
pub fn eight_cousins(seed: Int, lengths: Lengths) -> Plan {
  var plan = Plan("The Hut", 2028, ["Ann", "Bo", "Cy", "Di", "Ed", "Flo", "Gus", "Hal"])
  plan.lengths = lengths
  for at, painted in drawn_year(seed, 8, 40, lengths).wishes {
    plan.households[at].wishes = painted
  }

  plan
}
