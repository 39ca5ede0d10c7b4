import test_tabs { BrowserTab, css }
import ../browsing {
  days_longed_for, in_planner, is_within, open_calendar, open_with, save_elsewhere,
}
import ../families { ann_and_bo, days, eight_cousins, night_at, stay_of, until_may }
import ../rules/division { Lengths }
import ../rules/example { example_plan }
import ../rules/sketches { settled }

with test_tabs

test "each household's stays are listed, from arrival to departure" {
  tab = open_calendar(ann_and_bo())
  expect tab.texts(css(".stay-lists p")) == ["4 nights in 1 stay", "4 nights in 2 stays"]
  expect tab.texts(css(".stay-lists .color-lake li")) == ["Tue 29 Jun → Sat 3 Jul 4 nights"]
  expect tab.texts(css(".stay-lists .color-pine li"))
    == ["Fri 26 Mar → Sun 28 Mar 2 nights", "Thu 30 Dec → Sat 1 Jan 2 nights"]
}

test "the planner colors just a stay's own nights, and names it in each month that it's in" {
  tab = open_calendar(ann_and_bo())
  expect tab.count(css(".planner-night")) == 365 and tab.count(css(".bar")) == 8
  for (month, day) in [(3, 26), (3, 27), (12, 30), (12, 31)] {
    expect tab.count(in_planner(month, day, part: ".color-pine")) == 1
  }

  for (month, day) in [(6, 29), (6, 30), (7, 1), (7, 2)] {
    expect tab.count(in_planner(month, day, part: ".color-lake")) == 1
  }

  expect tab.texts(in_planner(3, 26, part: ".date")) == ["26"]
  expect tab.texts(css(".bar b")) == ["Bo", "Ann", "Ann", "Bo"]
}

test "with eight households, the planner and the lists have every stay, under the right name" {
  set_time_limit(120s)
  plan = eight_cousins(each(1, 2), Lengths { shortest: 5, longest: 28 })
  made = settled(plan.terms()).made
  tab = open_calendar(plan)
  expect tab.count(css(".bar")) == made.stays.sum(stay => stay.nights())
  expect tab.texts(css(".stay-lists h3")) == plan.households.map(it => "{it.name}")
  for at, household in plan.households {
    color = ".color-{household.color.name}"
    stays = made.stays_of(at)
    for stay in stays {
      bars = List.filled_by(stay.nights(), it => "[data-night='{stay.from + it}'] {color}")
      expect tab.count(css(bars.join(","))) == stay.nights()
    }

    expect tab.texts(css(".stay-lists {color} li small"))
      == stays.map(stay => "{stay.nights()} nights")
  }
}

test "a night is under its weekday" {
  tab = open_calendar(ann_and_bo())

  // 2027 begins on a Friday.
  heading = tab.bounding_box(css(".planner-weekdays :nth-child(5)"))
  expect tab.bounding_box(in_planner(1, 1)).x == heading.x
}

test "on a phone, each month has the weekdays' letters, each above its own nights" {
  tab = open_calendar(ann_and_bo())
  expect not tab.is_visible(css(".month-weekdays"))
  tab.resize(390, 844)

  // The weekdays on which the months of 2027 begin, from 0 for Monday.
  for at, weekday in [4, 0, 0, 3, 5, 1, 3, 6, 2, 4, 0, 2] {
    letters = css("#planner-{at + 1} .month-weekdays span")
    expect tab.texts(letters).join("") == "MTWTFSS"
    letter = tab.bounding_boxes(letters)[weekday]
    first = tab.bounding_boxes(css("#planner-{at + 1} .planner-night"))[0]
    expect (letter.x - first.x).abs() < 0.1 and (letter.y + letter.height - first.y).abs() < 0.1
  }
}

test "the holidays say who has each part of them" {
  expect open_calendar(ann_and_bo()).texts(css(".holidays dd")) == [
    "25 Mar: free", "26–27 Mar: Bo", "28 Mar: free", "21–24 Jun: free", "23–26 Dec: free",
    "30–31 Dec: Bo",
  ]
}

test "just the closed nights have a cross, which is explained, and the year prints on one sheet" {
  var plan = Plan { ..ann_and_bo(), agreed: [stay_of(1, days(12, 30, 31))] }
  tab = open_calendar(plan)
  expect tab.count(css(".closed, .closed-key")) == 0
  for run in [days(3, 27, 28), days(6, 22, 22)] { plan.close(run) }
  save_elsewhere(tab, plan)

  // This is the room on a sheet of A4.
  tab.resize(1047, 718)
  tab.set_printing(true)
  expect tab.texts(css(".planner-night:has(.closed svg)")) == ["27", "28", "22"]
  expect tab.is_visible(in_planner(6, 22, part: "svg"))
  expect tab.is_visible("A cross marks a closed night, which goes to nobody.")
  last_line = tab.bounding_box(css(".short-names"))
  expect last_line.y + last_line.height <= 718.0
}

test "the holidays tell closed nights from free ones" {
  plan = Plan { ..Plan("The Hut", 2027, ["Ann"]), closed: [until_may(), days(6, 22, 23)] }
  expect open_calendar(plan).texts(css(".holidays dd"))[..4]
    == ["25–28 Mar: closed", "21 Jun: free", "22–23 Jun: closed", "24 Jun: free"]
}

test "a leap year with no wishes is an empty calendar" {
  tab = open_calendar(Plan("The Hut", 2028, ["Ann"]))
  expect tab.count(css(".planner-night")) == 366 and tab.count(css(".bar")) == 0
  expect tab.is_visible("No stays this year.")
}

test "the shaded nights are those that Every weekend paints, which are Fridays and Saturdays" {
  tab = open_with(Plan("The Hut", 2027, ["Ann"]))
  tab.click("Every weekend")
  painted = days_longed_for(tab)
  tab.click("Calendar")
  expect tab.texts(css(".planner-night.weekend .date")) == painted
    and painted[..3] == ["1", "2", "8"]
  expect tab.texts(css(".planner-weekdays .weekend")).join("") == "FS".repeat(5)
}

// What each label shows: all of the "name" and nothing else, or all of the "short" one, or a "cut".
fn labels(tab: BrowserTab, place: Str) -> List<Text> {
  rooms = tab.bounding_boxes(css("{place} .label"))
  names = tab.bounding_boxes(css("{place} .label b"))
  shorts = tab.bounding_boxes(css("{place} .short span"))
  List.filled_by(rooms.size, at => {
    (room, name, short) = (rooms[at], names[at], shorts[at])
    if is_within(name, room) and short.y >= room.y + room.height - 0.1 { return "name" }
    if is_within(short, room) and name.y + name.height <= room.y + 0.1 { "short" } else { "cut" }
  })
}

test "a one-night piece of a bar has initials, which are explained, and a longer one has the name" {
  tab = open_calendar(example_plan(2027))
  first_of_august = "[data-night='{night_at(8, 1)}']"
  twenty_sixth_of_july = "[data-night='{night_at(7, 26)}']"
  expect labels(tab, first_of_august) == ["short"] and labels(tab, twenty_sixth_of_july) == ["name"]
  expect tab.texts(css("{first_of_august} .short")) == ["CP"]
  expect tab.has_text(css(".short-names"), "CP Cousin Pim")
  expect labels(tab, ".planner").count(it => it == "short") == 2
}

test "no label is cut, whatever the name and the length of the stay, on any screen or in print" {
  set_time_limit(120s)
  var plan = Plan("The Hut", 2027, [
    "Bo",
    "Featherstonehaughs",
    "Wilhelmina, Bo and the twins",
    "W".repeat(30),
  ])
  plan.set_shortest(1)
  for month in 1..=8 {
    for it in 0..4 {
      plan.agreed.push(stay_of(it, days(month, 1 + 7 * it, 7 * it + min(month, 7))))
    }
  }

  tab = open_calendar(plan)
  for (width, is_printing) in [
    (360, false), (800, false), (1100, false), (1600, false), (1047, true),
  ] {
    tab.resize(width, 800)
    tab.set_printing(is_printing)
    shown = labels(tab, ".planner")
    expect shown.size == 32 and not shown.has("cut") and shown.has("short")
    expect labels(tab, ".bar.color-lake") == List.filled(8, "name")
  }
}
