import test_tabs { BrowserTab, css }
import ../browsing { open_calendar, open_sheet }
import ../families { ann_and_bo, days, eight_cousins, five_cousins, whole_year }
import ../rules/dates { Holiday, Span }
import ../rules/division { Lengths }
import ../rules/sketches { settled }

with test_tabs

fn open_envy(plan: Plan) -> BrowserTab { open_sheet(plan, "Envy") }

test "each row of the envy table has one household's view of every share" {
  tab = open_envy(ann_and_bo())
  expect tab.texts(css("th")) == ["In the eyes of", "Ann", "Bo", "Left free"]
  expect tab.texts(css(".color-lake > .worth")) == ["286 its own", "714 envied", "0"]
  expect tab.texts(css(".color-pine > .worth")) == ["0", "1,000 its own", "0"]
  expect tab.texts(css(".grudge")) == ["Ann would rather have the share of Bo, by 428 points."]
  expect tab.is_visible("One household would swap")
}

test "a household that envies several others is shown to envy each of them" {
  tab = open_envy(five_cousins())
  expect tab.texts(css(".grudge")) == [
    "Bo would rather have the share of Ann, by 167 points.",
    "Bo would rather have the share of Cy, by 334 points.",
    "Bo would rather have the share of Di, by 167 points.",
    "Ed would rather have the share of Cy, by 428 points.",
  ]
  expect tab.texts(css(".color-pine > .worth"))
    == ["250 envied", "83 its own", "417 envied", "250 envied", "0", "0"]
  expect tab.count(css(".color-pine .arrow")) == 3 and tab.count(css(".arrow")) == 4
  expect tab.texts(css(".standing .envious")) == ["Envies Ann, Cy and Di", "Envies Cy"]
  expect tab.is_visible("2 households would swap")
  expect not tab.is_visible("No household would swap its share for another's.")
}

// The page divides the year in JavaScript and this test does so natively, so they have to agree
// too.
test "with eight households, every figure and all the envy are as counted night by night" {
  // A year has room for only 13 such stays, so some households get fewer than others.
  plan = eight_cousins(each(1, 2), Lengths { shortest: 28, longest: 28 })
  made = settled(plan.terms()).made
  tab = open_envy(plan)
  var grudges = List<Text>()
  for viewer, household in plan.households {
    // The last weight is that of the free nights.
    var weights = List.filled(9, 0)
    for night, wish in household.wishes {
      holder = made.stays.first_where(stay => stay.from <= night < stay.to)?.household else 8
      weights[holder] += if wish == :longed_for { 5 } else if wish == :welcome { 1 } else { 0 }
    }

    var row = List<Text>()
    for holder, weight in weights {
      is_envied = holder < 8 and weight > weights[viewer]
      mark = if holder == viewer { " its own" } else if is_envied { " envied" } else { "" }
      row.push("{(1000.0 * F64(weight) / F64(weights.sum()) + 0.5).floor().to_fixed(0)}{mark}")
      if is_envied {
        grudges.push(
          "{household.name} would rather have the share of {plan.households[holder].name}"
        )
      }
    }

    color = ".color-{household.color.name}"
    expect tab.texts(css("{color} > .worth")) == row
    expect tab.count(css("{color} .arrow")) == row.count(cell => cell.ends_with("envied"))
  }

  expect not grudges.is_empty()
  expect tab.texts(css(".grudge")).map(line => "{line.cut(',').0}") == grudges
}

test "an arrow of envy runs from the envious household, which is at the top, to the envied one" {
  tab = open_envy(ann_and_bo())
  (tail, head) = (tab.attribute(css(".arrow"), "y1"), tab.attribute(css(".arrow"), "y2"))
  expect tail?.to_float() == -74.0 and head?.to_float() == 74.0
  expect tab.attribute(css(".color-lake .ring"), "stroke-dasharray") == "286 1000"
}

test "a household that there's no room for is shown to envy all of those who come" {
  var plan = Plan("The Hut", 2027, ["Ann", "Bo", "Cy", "Di"])
  for household in 0..4 {
    plan.paint(household, [whole_year()], :impossible)
    plan.paint(household, [days(7, 10, 15)], :longed_for)
  }

  tab = open_envy(plan)
  expect tab.texts(css(".worth.own b")) == ["333", "333", "333", "0"]
  expect tab.texts(css(".standing .envious")) == ["Envies Ann, Bo and Cy"]
  expect tab.count(css(".color-plum .arrow")) == 3 and tab.count(css(".grudge")) == 3
}

test "a wish that no stay can reach is left free, and isn't envy" {
  var plan = Plan("The Hut", 2027, ["Ann", "Bo"])
  plan.paint(0, [days(5, 1, 3)], :impossible)
  plan.paint(0, [days(5, 2, 2), days(6, 1, 3)], :welcome)
  tab = open_envy(plan)
  expect tab.texts(css(".color-lake > .worth")) == ["750 its own", "0", "250"]
  expect tab.is_visible("Nobody envies anybody") and tab.count(css(".arrow")) == 0
  expect tab.is_visible("No household would swap its share for another's.")
}

test "the envy table is printed with the calendar, and the controls aren't" {
  tab = open_calendar(ann_and_bo())
  expect tab.is_visible("House rules") and not tab.is_visible("Who envies whom")
  tab.set_printing(true)
  expect tab.is_visible("Who envies whom") and not tab.is_visible("House rules")
}

test "all the envy is printed with the calendar" {
  tab = open_calendar(five_cousins())
  tab.set_printing(true)
  expect tab.texts(css(".grudge")).size == 4 and tab.texts(css(".worth.envied")).size == 4
}

// The widths in pixels that A4 and Letter have room for.
const sheet_widths = [1047, 980]

// Everyone wants a part of each holiday, so that the names are in every list.
fn open_printed(names: [Text], width: Int, sheet: Str = "Calendar") -> BrowserTab {
  var plan = Plan("The Hut", 2027, names.map(name => name[..]))
  for household in 0..names.size {
    plan.paint(household, Holiday.all.map(holiday => holiday.span(2027)), :longed_for)
  }

  tab = open_sheet(plan, sheet)
  tab.resize(width, 700)
  tab.set_printing(true)
  tab
}

fn eight_names() -> List<Text> { ["Ann", "Bo", "Cy", "Di", "Ed", "Flo", "Gus", "Hal"] }

test "all eight shares and what's left free are on the sheet, with names of 30 wide letters" {
  var names = eight_names()
  (names[1], names[4]) = ("W".repeat(30), "M".repeat(30))
  if each(false, true) {
    names = List.filled_by(8, it => "W".repeat(30 - it) + "M".repeat(it))
  }

  width = each(sheet_widths)
  cells = open_printed(names, width).bounding_boxes(css(".worth"))
  expect cells.size == 8 * 9 and cells.all(cell => cell.x + cell.width <= F64(width))
}

test "a word in the printed table isn't broken if there's room for it" {
  var names = eight_names()
  names[0] = "The Featherstonehaughs"
  match each("short", "of many words", "too wide") {
    "short" => {}
    "of many words" => for edit name in names[1..] { name.add(", Pim and all of the twins") }
    else => (names[0], names[1], names[4]) = ("The Andersons", "W".repeat(30), "M".repeat(30))
  }

  // A word goes to a new line before it's broken, so the first name would then have three.
  tab = open_printed(names, each(sheet_widths))
  line = tab.bounding_box(css("th span", text: "In the eyes of")).height
  for place in ["th span", ".viewer span"] {
    expect tab.bounding_box(css(place, text: names[0])).height < 2.5 * line
  }
}

// A browser shrinks every sheet if anything on one of them is too wide.
test "whatever the names are, nothing that's printed is wider than the sheet or than its cell" {
  set_time_limit(120s)
  name = each("W".repeat(29), "﷽".repeat(29), "WWWWWWWWW ".repeat(2) + "WWWWWWWWW", "Bo")
  names: List<Text> = List.filled_by(each(2, 8), it => "{name}{it}")
  tab = open_printed(names, 980, sheet: each("Calendar", "Envy", "Trades"))
  expect not tab.overflows_horizontally(css("html, .envy th, .envy td, .holidays div"))
}

test "envy of less than a point is shown like any other" {
  // Ann longs for 113 pairs of nights, each too short for a stay. So her year weighs 1,139, and her
  // own four nights and Bo's five both round to 4 points.
  var plan = Plan("The Hut", 2027, ["Ann", "Bo"])
  plan.set_shortest(3)
  for household in 0..2 {
    plan.paint(household, [whole_year()], :impossible)
    plan.paint(household, [days(12, 20, 24)], :welcome)
  }

  plan.paint(0, List.filled_by(113, pair => Span.between(3 * pair, 3 * pair + 1)), :longed_for)
  plan.paint(0, [days(12, 10, 13)], :welcome)
  tab = open_envy(plan)
  expect tab.texts(css(".color-lake > .worth")) == ["4 its own", "4 envied", "992"]
  expect tab.texts(css(".grudge"))
    == ["Ann would rather have the share of Bo, by less than a point."]
  expect tab.count(css(".arrow")) == 1 and tab.is_visible("Envies Bo")
}

test "envy that rounds to nothing is still put into words" {
  valued = Valuation { own: 1, shares: [1, 1], free: 998, envied: [1] }
  expect grudge(ann_and_bo(), valued, 0, 1).ends_with("by less than a point.")
}
