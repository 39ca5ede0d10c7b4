import test_tabs { BrowserTab, css }
import ../browsing { listed_dates, open_calendar, saved_in, standings, stay_lines, type_nights }
import ../families { ann_has_booked, days, one_fortnight }
import ../rules/example { example_plan }

with test_tabs

fn submit_stay(tab: BrowserTab, household: Str, first: Str, last: Str) {
  tab.type("Household", household)
  type_nights(tab, first, last)
  tab.press_in("Agree", "enter")
}

test "a stay is agreed by its dates, the others make way, and releasing it brings them back" {
  tab = open_calendar(one_fortnight())
  before = stay_lines(tab)
  tab.press_in("Agree a stay", "enter")
  submit_stay(tab, "Ann", "2027-07-10", "2027-07-19")
  expect stay_lines(tab)
    == ["Sat 10 Jul → Tue 20 Jul 10 nights", "Tue 20 Jul → Sat 24 Jul 4 nights"]
  expect standings(tab) == [
    "Gets 714 of its 1,000 points",
    "Envies nobody",
    "Gets 286 of its 1,000 points",
    "Envies Ann",
  ]
  expect saved_in(tab) == ann_has_booked() and tab.is_focused("Agree a stay")
  tab.click(each("Release Ann, 10–19 Jul", "Undo"))
  expect stay_lines(tab) == before and saved_in(tab) == one_fortnight()
}

test "a stay that breaks a rule is refused with its reason, and one that nobody painted isn't" {
  var plan = ann_has_booked()
  plan.paint(1, [days(8, 1, 1)], :impossible)
  plan.close(days(10, 5, 6))
  tab = open_calendar(plan)
  tab.click("Agree a stay")
  for (household, first, last, expected) in [
    (
      "Bo",
      "2027-07-19",
      "2027-07-21",
      "That shares a night with 10–19 Jul, which is agreed for Ann.",
    ),
    (
      "Ann",
      "2027-07-20",
      "2027-07-21",
      "That's back to back with 10–19 Jul, which is also agreed for Ann.",
    ),
    ("Bo", "2027-07-20", "2027-07-20", "That's 1 night, and the shortest stay is 2."),
    ("Bo", "2027-09-01", "2027-09-11", "That's 11 nights, and the longest stay is 10."),
    ("Bo", "2027-07-31", "2027-08-01", "Bo marked 1 August impossible."),
    ("Bo", "2027-10-04", "2027-10-07", "The cabin is closed on 5 October."),
    ("Bo", "2027-12-31", "2028-01-01", "All of a stay's nights have to be in 2027."),
    ("Bo", "2026-03-01", "2026-03-02", "All of a stay's nights have to be in 2027."),
    ("Bo", "2027-03-02", "2027-03-01", "The last night can't be before the first."),
    ("Bo", "2028-01-05", "2027-12-30", "The last night can't be before the first."),
    ("Ann", "2027-07-10", "2027-07-19", "That stay is already agreed."),
    ("Bo", "2027-03-02", "", "Choose a household, and its first and last night."),
  ] {
    submit_stay(tab, household, first, last)
    expect tab.texts(css("dialog .danger")) == [expected]
    expect saved_in(tab) == plan and tab.is_disabled("Undo")
  }

  submit_stay(tab, "Bo", "2027-12-30", "2027-12-31")
  expect tab.is_visible("Release Bo, 30–31 Dec") and tab.is_visible("Gets 286 of its 1,000 points")
}

test "typing the dates of a stay that the calendar shows moves no other" {
  set_time_limit(120s)
  tab = open_calendar(example_plan(2027))
  before = stay_lines(tab)
  tab.click("Agree a stay")
  submit_stay(tab, "Astrid & Jon", "2027-07-05", "2027-07-14")
  expect tab.is_visible("Release Astrid & Jon, 5–14 Jul") and stay_lines(tab) == before
}

test "with one stay agreed by its dates and one as shown, releasing either divides around the other" {
  (released, dates, points) = each(
    ("Bo, 20–23 Jul", "Sat 10 Jul → Tue 20 Jul, Tue 20 Jul → Sat 24 Jul", [714, 286]),
    (
      "Ann, 10–19 Jul",
      "Tue 13 Jul → Tue 20 Jul, Sat 10 Jul → Tue 13 Jul, Tue 20 Jul → Sat 24 Jul",
      [500, 500],
    ),
  )
  tab = open_calendar(one_fortnight())
  tab.click("Agree a stay")
  submit_stay(tab, "Ann", "2027-07-10", "2027-07-19")
  for label in ["Agree Bo, 20–23 Jul", "Trades"] { tab.click(label) }
  around = "The year was divided around 1 agreed stay."
  expect tab.texts(css(".agreements"))
    == ["{around} 1 stay was agreed afterward, which changed nothing."]

  for label in ["Calendar", "Release {released}"] { tab.click(label) }
  expect listed_dates(tab).join(", ") == dates
  tab.click("Trades")
  expect tab.texts(css(".scores b")) == points.map(it => "{it}")
  expect tab.texts(css(".agreements")) == [around]
}
