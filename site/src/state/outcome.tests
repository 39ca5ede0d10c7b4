import test_tabs { BrowserTab, css, wait }
import ../browsing { open_calendar, open_sheet, standings, stay_lines }
import ../families { ann_and_bo, ann_has_booked }
import ../rules/plans

// A device so slow that the search pauses after every step.
data EveryStep {}

EveryStep is Pace {
  fn should_pause(self, _worked: Duration) -> Bool { true }
}

with test_tabs, Pace = EveryStep {}

fn open_divided(sheet: Str) -> BrowserTab {
  tab = open_sheet(ann_and_bo(), sheet)
  wait(1s)
  tab
}

test "no old calendar, envy or replay shows while the year is divided again" {
  (sheet, drawn) = each(("Calendar", ".bar"), ("Envy", ".worth"), ("Trades", ".story"))
  tab = open_divided(sheet)
  expect tab.count(css(drawn)) > 0 and tab.is_visible("Envies Bo")
  tab.type("Shortest stay", "3 nights")
  expect tab.count(css(drawn)) == 0 and tab.is_visible("Dividing the year…")
  expect standings(tab) == ["Dividing…", "Dividing…"]
  wait(1s)
  expect tab.count(css(drawn)) > 0 and not tab.is_visible("Dividing the year…")
}

test "no night is marked as yours from the moment that you paint until the year is divided" {
  tab = open_divided("Wishes")
  expect tab.count(css(".night.yours")) == 4
  tab.click("Christmas")
  expect tab.count(css(".night.yours")) == 0
  wait(1s)
  expect tab.count(css(".night.yours")) == 8
}

test "a change in the middle of a search gives the calendar for the latest plan" {
  tab = open_divided("Calendar")
  tab.type("Longest stay", "1 night")
  wait(2ms)
  expect stay_lines(tab) == []
  tab.type("Shortest stay", "3 nights")
  tab.type("Longest stay", "4 nights")
  wait(1s)
  expect stay_lines(tab) == ["Tue 29 Jun → Sat 3 Jul 4 nights", "Wed 29 Dec → Sat 1 Jan 3 nights"]
}

test "a stay is agreed from the keyboard without a wait, since nothing has to be divided again" {
  tab = open_divided("Calendar")
  tab.press_in("Agree Bo, 26–27 Mar", "enter")
  expect tab.is_focused("Release Bo, 26–27 Mar") and not tab.is_visible("Dividing the year…")
}

test "after a release, the keyboard goes on from the same list once the year is divided again" {
  tab = open_calendar(ann_has_booked())
  wait(1s)
  tab.press_in("Release Ann, 10–19 Jul", "space")
  expect tab.is_visible("Dividing the year…")
  wait(1s)
  expect tab.is_focused(css(".stay-lists .color-lake"))
}

test "a plan that wrongly expects the search to find its agreed stay never shows without it" {
  tab = open_calendar(plans.Plan { ..ann_has_booked(), divided_around: some([]) })
  booked: List<Text> = ["Sat 10 Jul → Tue 20 Jul 10 nights", "Tue 20 Jul → Sat 24 Jul 4 nights"]
  always(() => stay_lines(tab) == [] or stay_lines(tab) == booked, () => wait(1s))
  expect stay_lines(tab) == booked
}

expect EveryFrame {}.should_pause(16ms) and not EveryFrame {}.should_pause(1ms)
