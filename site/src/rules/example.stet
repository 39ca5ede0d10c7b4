// The family that the page opens with, so that there's something to look at and to play with.
import ./dates { Holiday, Span, Year, night_of, weekends }
import ./plans { Plan }

pub const example_cabin = "Loon Lake Cabin"

pub fn example_plan(year: Year) -> Plan {
  names = ["Astrid & Jon", "The Okafors", "Cousin Pim", "Maja & Lou"]
  var plan = Plan(example_cabin, year, names) catch _ { panic("the example's names are valid") }

  // Astrid and Jon are tied to the school holidays.
  plan.paint(0, [dated(year, (6, 19), (8, 15)), dated(year, (10, 2), (10, 10))], :welcome)
  plan.paint(0, weekends_of(year, 5, 6), :welcome)
  plan.paint(0, [dated(year, (7, 3), (7, 24)), dated(year, (2, 20), (2, 26))], :longed_for)
  plan.paint(0, [Holiday.christmas.span(year)], :longed_for)
  plan.paint(0, [dated(year, (8, 23), (9, 12))], :impossible)

  // The Okafors come for the swimming, and are abroad all winter.
  plan.paint(1, weekends_of(year, 4, 10) + [dated(year, (7, 1), (8, 31))], :welcome)
  plan.paint(1, [dated(year, (7, 15), (8, 7)), Holiday.midsummer.span(year)], :longed_for)
  plan.paint(1, [dated(year, (1, 1), (2, 14)), dated(year, (12, 13), (12, 31))], :impossible)

  // Pim would fish in any week, and likes a party.
  plan.paint(2, [dated(year, (4, 26), (6, 13)), dated(year, (8, 16), (10, 10))], :welcome)
  plan.paint(2, Holiday.all.map(holiday => holiday.span(year)), :longed_for)
  plan.paint(2, [dated(year, (7, 26), (8, 8))], :longed_for)
  plan.paint(2, [dated(year, (11, 1), (11, 30))], :impossible)

  // Maja and Lou ski.
  plan.paint(3, weekends_of(year, 1, 4) + weekends_of(year, 11, 12), :welcome)
  plan.paint(3, [dated(year, (2, 13), (2, 27)), dated(year, (12, 23), (12, 31))], :longed_for)
  plan.paint(3, [dated(year, (7, 5), (7, 18))], :longed_for)
  plan.paint(3, [dated(year, (5, 10), (6, 6))], :impossible)

  // And all of them want Easter.
  for household in 0..names.size {
    plan.paint(household, [Holiday.easter.span(year)], :longed_for)
  }

  plan
}

// Each end is a month and a day, and both are included.
fn dated(year: Year, first: (Int, Int), last: (Int, Int)) -> Span {
  Span.between(night_of(year, first.0, first.1), night_of(year, last.0, last.1))
}

fn weekends_of(year: Year, first_month: Int, last_month: Int) -> List<Span> {
  weekends(year).filter(span => first_month <= dates.date_of(year, span.from).month <= last_month)
}
