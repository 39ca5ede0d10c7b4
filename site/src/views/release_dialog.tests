import test_tabs { BrowserTab, css }
import ../browsing {
  asked_about, count_longed_for, household_names, in_wishes, open_on_phone, open_with,
  save_elsewhere, saved_in,
}
import ../families { ann_has_booked, anns_booking, days, stay_of }
import ../rules/plans { Plan }

with test_tabs

fn paint_impossible(tab: BrowserTab) {
  for target in ["Impossible", in_wishes(7, 12)] { tab.click(target) }
}

test "painting a night of an agreed stay impossible asks, and Cancel changes nothing" {
  tab = open_with(ann_has_booked())
  paint_impossible(tab)
  expect asked_about(tab) == ["Ann, 10–19 Jul"] and tab.is_focused("Cancel")
  if each(true, false) { tab.click("Cancel") } else { tab.press("escape") }
  expect asked_about(tab) == [] and count_longed_for(tab) == 14
  expect saved_in(tab) == ann_has_booked() and tab.is_disabled("Undo")
}

test "Release and go on paints the night and releases the stay, and one Undo brings back both" {
  tab = open_with(ann_has_booked())
  paint_impossible(tab)
  tab.click("Release and go on")
  expect tab.texts(css(".night.wish-impossible")) == ["12"] and saved_in(tab).agreed == []
  tab.click("Undo")
  expect saved_in(tab) == ann_has_booked() and tab.is_disabled("Undo")
}

test "a house rule asks about just the stays that it doesn't fit" {
  bos = stay_of(1, days(11, 5, 6))
  plan = Plan { ..ann_has_booked(), agreed: ann_has_booked().agreed + [bos] }
  tab = open_with(plan)
  tab.type("Longest stay", "7 nights")
  expect asked_about(tab) == ["Ann, 10–19 Jul"]
  tab.click("Cancel")
  expect tab.value("Longest stay") == "10"
  tab.type("Shortest stay", "11 nights")
  expect asked_about(tab) == ["Ann, 10–19 Jul", "Bo, 5–6 Nov"]
  tab.click("Cancel")
  tab.type("Longest stay", "7 nights")
  tab.click("Release and go on")
  expect tab.value("Longest stay") == "7" and saved_in(tab).agreed == [bos]
  tab.click("Undo")
  expect saved_in(tab) == plan and tab.is_disabled("Undo")
}

test "a change that fits an agreed stay asks nothing, and leaves it on the calendar" {
  tab = open_with(ann_has_booked())
  match each("rule", "Bo's night", "erasing") {
    "rule" => tab.type("Longest stay", "14 nights")
    "erasing" => for label in ["Don't mind", "The whole year"] { tab.click(label) }
    else => {
      tab.click("Paint for Bo")
      paint_impossible(tab)
    }
  }

  expect asked_about(tab) == [] and saved_in(tab) != ann_has_booked()
  tab.click("Calendar")
  expect tab.texts(css(".stay-lists .color-lake li span"))[0] == "Sat 10 Jul → Tue 20 Jul"
  expect saved_in(tab).agreed == ann_has_booked().agreed
}

test "a stay follows its household past a removal and a new name, and removing that one asks" {
  var plan = Plan("The Hut", 2027, ["Ann", "Bo", "Cy"])
  plan.agreed = [stay_of(2, days(11, 5, 6))]
  tab = open_with(plan)
  for label in ["Edit Bo", "Remove", "Edit Cy"] { tab.click(label) }
  tab.type("Name", "Cyrus")
  for label in ["Save", "Edit Cyrus", "Remove"] { tab.click(label) }
  expect asked_about(tab) == ["Cyrus, 5–6 Nov"]
  expect not tab.has_text(css("body"), "Removed Cyrus")
  tab.click("Cancel")
  expect tab.is_focused("Edit Cyrus")

  kept = saved_in(tab)
  for label in ["New plan", "Start painting"] { tab.click(label) }
  expect saved_in(tab).year == 2028 and saved_in(tab).agreed == []
  tab.click("Undo")
  expect saved_in(tab) == kept and kept.agreed == [stay_of(1, days(11, 5, 6))]

  for label in ["Edit Cyrus", "Remove", "Release and go on"] { tab.click(label) }
  expect household_names(tab) == ["Ann"] and saved_in(tab).agreed == []
  expect tab.has_text(css("body"), "Removed Cyrus")
}

test "Release and go on doesn't overwrite what another tab has saved while the question was open" {
  tab = open_with(ann_has_booked())
  paint_impossible(tab)
  newer = Plan { ..ann_has_booked(), agreed: [stay_of(0, days(7, 11, 13))] }
  save_elsewhere(tab, newer, is_heard: each(true, false))
  tab.click("Release and go on")
  expect saved_in(tab) == newer and tab.has_text(css("body"), "changed in another tab")
}

test "a stroke from the keyboard asks about an agreed stay, and the focus comes back to the year" {
  tab = open_with(ann_has_booked())
  tab.click("Impossible")
  tab.focus(in_wishes(7, 9))
  tab.press("shift+right")
  expect tab.is_focused("Cancel")
  tab.press("enter")
  expect saved_in(tab) == ann_has_booked() and tab.count(css(".night:focus")) == 1
}

// If a tap painted as the finger lifted, its click would come after that.
test "the tap that asks about an agreed stay doesn't answer the question, wherever the night is" {
  set_time_limit(120s)
  tab = open_on_phone(ann_has_booked())
  tab.tap("Impossible")
  night = in_wishes(7, 17)
  tab.tap(night)
  button = tab.bounding_box("Release and go on")
  tab.tap("Cancel")

  tab.scroll_by(css("html"), 0.0, tab.bounding_box(night).y - button.y)
  expect tab.bounding_box(night).overlaps(button)
  tab.tap(night)
  expect asked_about(tab) == ["Ann, 10–19 Jul"] and saved_in(tab) == ann_has_booked()
}

test "canceling the question about an agreed stay leaves Redo as it was" {
  tab = open_with(ann_has_booked())
  for label in ["Easter", "Undo"] { tab.click(label) }
  paint_impossible(tab)
  for label in ["Cancel", "Redo"] { tab.click(label) }
  var expected = ann_has_booked()
  expected.paint(0, [days(3, 25, 28)], :longed_for)
  expect saved_in(tab) == expected and expected.agreed == [anns_booking]
}
