import json
import tasks
import test_tabs { BrowserTab, TabStorageArea, css, open_blank_tab, open_tab }
import time
import ../browsing { count_longed_for, open_with }
import ../families { ann_and_bo, ann_has_booked, night_at, one_fortnight }

with test_tabs

test "painting and Undo go on working when the browser can't save" {
  tab = open_with(Plan("The Hut", 2027, ["Ann"]))
  tab.set_storage_full(true)
  for label in ["Easter", "New Year", "Christmas", "Undo"] { tab.click(label) }
  expect count_longed_for(tab) == 6
}

// No test can kill the browser. `:unsent` is the one area that a crash doesn't roll back.
test "each change is saved where it outlasts a crash" {
  tab = open_with(Plan("The Hut", 2027, ["Ann"]))
  tab.click("Easter")
  kept = tab.stored(:unsent, "plan") else ""
  expect json.try_decode<Plan>(kept)?.households[0].nights_painted() == 4
}

test "a plan that an earlier version saved is opened, and painting goes on from it" {
  tab = open_blank_tab()
  tab.store(:local, "plan", json.encode(ann_and_bo()))
  tab.visit("/")
  expect tab.texts(css("h1")) == ["The Hut 2027"] and count_longed_for(tab) == 2
  tab.click("Christmas")
  tab.reload()
  expect tab.texts(css("h1")) == ["The Hut 2027"] and count_longed_for(tab) == 6
}

const unreadable = "The plan that was saved in this browser can't be read."

fn open_with_text(area: TabStorageArea, text: Str) -> BrowserTab {
  tab = open_tab("/")
  tab.store(area, "plan", text, is_heard: false)
  tab.reload()
  tab
}

test "a saved plan that can't be read isn't passed over in silence" {
  tab = open_with_text(:unsent, json.encode(ann_and_bo())[..200])
  expect tab.has_text(css("body"), unreadable)
}

test "the page says that a saved plan can't be read, even if an earlier version's shows instead" {
  tab = open_with_text(:unsent, "null")
  tab.store(:local, "plan", json.encode(ann_and_bo()))
  tab.reload()
  expect tab.texts(css("h1")) == ["The Hut 2027"] and tab.has_text(css("body"), unreadable)
}

test "whatever was saved, and wherever, the page shows it or says that it can't, and keeps it" {
  good = json.encode(ann_and_bo())
  text = each(good, good[..200], "null", good.replace("Bo", "Ann"), good.replace("2027", "2028"))
  area = each(TabStorageArea.unsent, TabStorageArea.local)
  tab = open_with_text(area, text)
  expect (tab.texts(css("h1")) == ["The Hut 2027"]) == (text == good)
  expect tab.has_text(css("body"), unreadable) == (text != good)

  tab.click("Paint all of November")
  expect not tab.has_text(css("body"), unreadable)
  expect text == good or tab.stored_keys(area).any(key => tab.stored(area, key) == text)
}

test "a plan that was saved before stays could be agreed opens with none" {
  text = json.encode(one_fortnight())
  older = text.replace(`,"agreed":[]`, "")
  tab = open_with_text(:unsent, older)
  expect older != text and count_longed_for(tab) == 14 and tab.count(css(".night .agreed")) == 0
  expect not tab.has_text(css("body"), unreadable)
}

test "a saved plan whose agreed stay breaks a rule isn't shown" {
  (leaving, is_broken) = each((20, false), (21, true))
  (booked, changed) = ("\"to\":{night_at(7, 20)}", "\"to\":{night_at(7, leaving)}")
  tab = open_with_text(:unsent, json.encode(ann_has_booked()).replace(booked, changed))
  expect tab.has_text(css("body"), unreadable) == is_broken
  expect tab.count(css(".night .agreed")) == if is_broken { 0 } else { 10 }
}

test "from September on, the example is for the next year" {
  (today, year) = each(("2027-08-31", 2027), ("2027-09-01", 2028))
  _ = tasks.sleep((time.parse("{today}T12:00:00Z") else panic("that's a date")) - Clock.now())
  expect open_tab("/").texts(css("h1")) == ["Loon Lake Cabin {year}"]
}
