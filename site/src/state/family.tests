import json
import tasks
import test_tabs { BrowserTab, TabStorageArea, css, open_blank_tab, open_tab }
import time
import ../browsing {
  cabin_field, count_longed_for, household_names, in_wishes, open_with, save_elsewhere, saved_in,
}
import ../families { ann_and_bo, ann_has_booked, days, night_at, one_fortnight }
import ../rules/links { write_link }

with test_tabs

const behind = "The plan had been changed in another tab. This is the latest, so try that again."

test "two tabs paint in turn, and neither loses the other's nights" {
  first = open_with(Plan("The Hut", 2027, ["Ann"]))
  second = open_tab("/")
  first.click("Easter")
  second.click("New Year")
  first.click("Christmas")
  expect count_longed_for(first) == 10 and count_longed_for(second) == 10
}

test "a link asks before it replaces work that this tab hadn't heard of" {
  tab = open_tab("/")
  save_elsewhere(tab, ann_and_bo(), is_heard: false)
  tab.visit("/#plan={write_link(Plan("Seaview", 2028, ["Cy"]))}")
  expect tab.is_visible("Your plan is for 2027, so the two can't be mixed.")
  expect tab.stored(:unsent, "plan") == json.encode(ann_and_bo())
}

test "a tab that has fallen behind catches up, and doesn't save over the newer plan" {
  tab = open_with(Plan("Old", 2027, ["Bo", "Ann"]))
  for label in ["Christmas", "Midsummer", "Undo"] { tab.click(label) }
  save_elsewhere(tab, ann_and_bo(), is_heard: false)
  steps = each("New Year", "Undo", "Redo", "Edit Bo,Remove", "New plan,Start painting")
  for label in steps.split(',') { tab.click(label) }
  expect tab.stored(:unsent, "plan") == json.encode(ann_and_bo())
  expect tab.texts(css("h1")) == ["The Hut 2027"] and tab.is_disabled("Undo")
  expect tab.is_visible(behind) and not tab.has_text(css("body"), "Removed")
}

test "a dialog stays open while its tab catches up, and works at the second try" {
  tab = open_with(Plan("Old", 2027, ["Bo", "Ann"]))
  tab.click("Edit Bo")
  save_elsewhere(tab, ann_and_bo(), is_heard: false)
  for _ in 0..2 { tab.click("Remove") }
  expect household_names(tab) == ["Ann"] and tab.has_text(css("body"), "Removed")
}

test "a tab that has fallen behind doesn't rename the newer plan until the second try" {
  tab = open_with(Plan("Old", 2027, ["Bo", "Ann"]))
  save_elsewhere(tab, ann_and_bo(), is_heard: false)
  tab.type(cabin_field, "Seaview")
  tab.press("enter")
  expect tab.stored(:unsent, "plan") == json.encode(ann_and_bo())
  expect tab.is_visible(behind) and tab.value(cabin_field) == "The Hut"
  tab.type(cabin_field, "Seaview")
  tab.press("enter")
  expect tab.texts(css("h1")) == ["Seaview 2027"] and count_longed_for(tab) == 2
}

test "what another tab saves while a name is typed outlasts a refusal, and Undo" {
  // The other tab has painted, and has kept the half-typed name or given its own.
  (theirs, expected) = each(("Sea", "Old"), ("The Hut", "The Hut"))
  typed = each("", "Seaview")
  tab = open_with(Plan("Old", 2027, ["Ann", "Bo"]))
  tab.type(cabin_field, "Sea")
  save_elsewhere(tab, Plan { ..ann_and_bo(), cabin: Name(theirs) })
  expect tab.value(cabin_field) == "Sea"
  tab.type(cabin_field, typed)
  tab.press("enter")
  if typed != "" { tab.click("Undo") }
  expect tab.texts(css("h1")) == ["{expected} 2027"] and count_longed_for(tab) == 2
  expect tab.is_disabled("Undo")
}

test "a refused name leaves Redo as it was" {
  tab = open_with(Plan("Hut", 2027, ["Ann"]))
  for label in ["Easter", "Undo"] { tab.click(label) }
  for left in ["Hu", ""] { tab.type(cabin_field, left) }
  tab.press("enter")
  tab.click("Redo")
  expect tab.texts(css("h1")) == ["Hut 2027"] and count_longed_for(tab) == 4
}

test "a night that's tapped while a name is typed is a step of its own" {
  tab = open_blank_tab()
  tab.add_touch_screen()
  tab.visit("/")
  save_elsewhere(tab, Plan("Hut", 2027, ["Ann"]))
  tab.type(cabin_field, "Seaview")
  tab.tap(in_wishes(1, 4))
  expect count_longed_for(tab) == 1
  tab.click("Undo")
  expect tab.texts(css("h1")) == ["Seaview 2027"] and count_longed_for(tab) == 0
  tab.click("Undo")
  expect tab.texts(css("h1")) == ["Hut 2027"] and tab.is_disabled("Undo")
}

test "the example's banner stays until its new name has been typed, so the field doesn't jump" {
  tab = open_tab("/")
  tab.type(cabin_field, "Seaview")
  expect tab.is_visible("Start your own")
  tab.press("enter")
  expect not tab.is_visible("Start your own")
}

test "painting and Undo go on working when the browser can't save" {
  tab = open_with(Plan("The Hut", 2027, ["Ann"]))
  tab.set_storage_full(true)
  for label in ["Easter", "New Year", "Christmas", "Undo"] { tab.click(label) }
  expect count_longed_for(tab) == 6
}

// No test can kill the browser. `:unsent` is the one area that a crash doesn't roll back.
test "each change is saved where it outlasts a crash" {
  tab = open_with(Plan("The Hut", 2027, ["Ann"]))
  tab.click("Easter")
  kept = tab.stored(:unsent, "plan") else ""
  expect json.try_decode<Plan>(kept)?.households[0].nights_painted() == 4
}

test "a plan that an earlier version saved is opened, and painting goes on from it" {
  tab = open_blank_tab()
  tab.store(:local, "plan", json.encode(ann_and_bo()))
  tab.visit("/")
  expect tab.texts(css("h1")) == ["The Hut 2027"] and count_longed_for(tab) == 2
  tab.click("Christmas")
  tab.reload()
  expect tab.texts(css("h1")) == ["The Hut 2027"] and count_longed_for(tab) == 6
}

const unreadable = "The plan that was saved in this browser can't be read."

fn open_with_text(area: TabStorageArea, text: Str) -> BrowserTab {
  tab = open_tab("/")
  tab.store(area, "plan", text, is_heard: false)
  tab.reload()
  tab
}

test "a saved plan that can't be read isn't passed over in silence" {
  tab = open_with_text(:unsent, json.encode(ann_and_bo())[..200])
  expect tab.has_text(css("body"), unreadable)
}

test "the page says that a saved plan can't be read, even if an earlier version's shows instead" {
  tab = open_with_text(:unsent, "null")
  tab.store(:local, "plan", json.encode(ann_and_bo()))
  tab.reload()
  expect tab.texts(css("h1")) == ["The Hut 2027"] and tab.has_text(css("body"), unreadable)
}

test "whatever was saved, and wherever, the page shows it or says that it can't, and keeps it" {
  good = json.encode(ann_and_bo())
  text = each(good, good[..200], "null", good.replace("Bo", "Ann"), good.replace("2027", "2028"))
  area = each(TabStorageArea.unsent, TabStorageArea.local)
  tab = open_with_text(area, text)
  expect (tab.texts(css("h1")) == ["The Hut 2027"]) == (text == good)
  expect tab.has_text(css("body"), unreadable) == (text != good)

  tab.click("Paint all of November")
  expect not tab.has_text(css("body"), unreadable)
  expect text == good or tab.stored_keys(area).any(key => tab.stored(area, key) == text)
}

test "a plan that was saved before stays could be agreed opens with none" {
  text = json.encode(one_fortnight())
  older = text.replace(`,"agreed":[]`, "")
  tab = open_with_text(:unsent, older)
  expect older != text and count_longed_for(tab) == 14 and tab.count(css(".night .agreed")) == 0
  expect not tab.has_text(css("body"), unreadable)
}

test "a saved plan whose agreed stay breaks a rule isn't shown" {
  (leaving, is_broken) = each((20, false), (21, true))
  (booked, changed) = ("\"to\":{night_at(7, 20)}", "\"to\":{night_at(7, leaving)}")
  tab = open_with_text(:unsent, json.encode(ann_has_booked()).replace(booked, changed))
  expect tab.has_text(css("body"), unreadable) == is_broken
  expect tab.count(css(".night .agreed")) == if is_broken { 0 } else { 10 }
}

test "Undo goes back 200 steps, and no further" {
  set_time_limit(120s)
  var expected = Plan("The Hut", 2027, ["Ann"])
  tab = open_with(expected)
  for night in 0..201 { tab.click(css("#night-{night}")) }
  expect count_longed_for(tab) == 201
  for _ in 0..200 { tab.click("Undo") }
  expected.paint(0, [days(1, 1, 1)], :longed_for)
  expect saved_in(tab) == expected and tab.is_disabled("Undo")
}

test "from September on, the example is for the next year" {
  (today, year) = each(("2027-08-31", 2027), ("2027-09-01", 2028))
  _ = tasks.sleep((time.parse("{today}T12:00:00Z") else panic("that's a date")) - Clock.now())
  expect open_tab("/").texts(css("h1")) == ["Loon Lake Cabin {year}"]
}
