import json
import test_tabs { css, open_blank_tab, open_tab, wait }
import ../browsing {
  cabin_field, count_longed_for, in_wishes, open_with, save_elsewhere, try_again,
}
import ../families { ann_and_bo }

with test_tabs

test "the cabin can be renamed, but not to nothing" {
  tab = open_with(ann_and_bo())
  for name in ["Seaview", " "] {
    tab.type(cabin_field, name)
    tab.press("enter")
  }

  expect tab.texts(css("h1")) == ["Seaview 2027"]
  expect tab.is_visible("A name needs from 1 to 30 characters.")
}

test "a cabin's name that's still being typed is there after a reload" {
  tab = open_with(Plan("Hut", 2027, ["Ann"]))
  tab.type(cabin_field, "Pine Lodge")
  wait(1s)
  tab.reload()
  expect tab.value(cabin_field) == "Pine Lodge"
}

test "a cabin's name that's deleted letter by letter is refused, and stays as it was" {
  tab = open_with(Plan("Hut", 2027, ["Ann"]))
  for left in ["Hu", "H", ""] { tab.type(cabin_field, left) }
  tab.press("enter")
  expect tab.is_visible("A name needs from 1 to 30 characters.")
  expect tab.texts(css("h1")) == ["Hut 2027"] and tab.is_disabled("Undo")
  tab.reload()
  expect tab.value(cabin_field) == "Hut"
}

type Ending = enter | click_away | reload | close

test "however typing ends, the cabin has the last name typed, or the old one if that's refused" {
  set_time_limit(120s)
  (typed, name) =
    each((" Pine Lodge ", "Pine Lodge"), ("Hut", "Hut"), (" ", "Hut"), ("x".repeat(31), "Hut"))
  ending = each(Ending.enter, Ending.click_away, Ending.reload, Ending.close)
  var tab = open_with(Plan("Hut", 2027, ["Ann"]))
  for text in ["Seaview", typed] { tab.type(cabin_field, text) }
  expect tab.value(cabin_field) == typed
  match ending {
    :enter => tab.press("enter")
    :click_away => tab.click("Calendar")
    :reload => tab.reload()
    :close => {
      tab.close()
      tab = open_tab("/")
    }
  }

  expect tab.texts(css("h1")) == ["{name} 2027"] and tab.value(cabin_field) == name

  // All of that typing is one step of Undo, or none if it changed nothing.
  if name != "Hut" and ending is :enter | :click_away { tab.click("Undo") }
  expect tab.is_disabled("Undo")
  expect ending is :reload | :close or tab.value(cabin_field) == "Hut"
}

test "a tab that has fallen behind doesn't rename the newer plan until the second try" {
  tab = open_with(Plan("Old", 2027, ["Bo", "Ann"]))
  save_elsewhere(tab, ann_and_bo(), is_heard: false)
  tab.type(cabin_field, "Seaview")
  tab.press("enter")
  expect tab.stored(:unsent, "plan") == json.encode(ann_and_bo())
  expect tab.is_visible(try_again) and tab.value(cabin_field) == "The Hut"
  tab.type(cabin_field, "Seaview")
  tab.press("enter")
  expect tab.texts(css("h1")) == ["Seaview 2027"] and count_longed_for(tab) == 2
}

test "what another tab saves while a name is typed outlasts a refusal, and Undo" {
  // The other tab has painted, and has kept the half-typed name or given its own.
  (theirs, expected) = each(("Sea", "Old"), ("The Hut", "The Hut"))
  typed = each("", "Seaview")
  tab = open_with(Plan("Old", 2027, ["Ann", "Bo"]))
  tab.type(cabin_field, "Sea")
  save_elsewhere(tab, Plan { ..ann_and_bo(), cabin: Name(theirs) })
  expect tab.value(cabin_field) == "Sea"
  tab.type(cabin_field, typed)
  tab.press("enter")
  if typed != "" { tab.click("Undo") }
  expect tab.texts(css("h1")) == ["{expected} 2027"] and count_longed_for(tab) == 2
  expect tab.is_disabled("Undo")
}

test "a refused name leaves Redo as it was" {
  tab = open_with(Plan("Hut", 2027, ["Ann"]))
  for label in ["Easter", "Undo"] { tab.click(label) }
  for left in ["Hu", ""] { tab.type(cabin_field, left) }
  tab.press("enter")
  tab.click("Redo")
  expect tab.texts(css("h1")) == ["Hut 2027"] and count_longed_for(tab) == 4
}

test "a night that's tapped while a name is typed is a step of its own" {
  tab = open_blank_tab()
  tab.add_touch_screen()
  tab.visit("/")
  save_elsewhere(tab, Plan("Hut", 2027, ["Ann"]))
  tab.type(cabin_field, "Seaview")
  tab.tap(in_wishes(1, 4))
  expect count_longed_for(tab) == 1
  tab.click("Undo")
  expect tab.texts(css("h1")) == ["Seaview 2027"] and count_longed_for(tab) == 0
  tab.click("Undo")
  expect tab.texts(css("h1")) == ["Hut 2027"] and tab.is_disabled("Undo")
}

test "the example's banner stays until its new name has been typed, so the field doesn't jump" {
  tab = open_tab("/")
  tab.type(cabin_field, "Seaview")
  expect tab.is_visible("Start your own")
  tab.press("enter")
  expect not tab.is_visible("Start your own")
}
