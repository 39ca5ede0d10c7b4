import random
import test_tabs { BrowserTab, css, wait }
import ../browsing { asked_about, count_longed_for, house_rules, in_wishes, open_with, saved_in }
import ../families { days, one_fortnight, stay_of }
import ../rules/division { Lengths }
import ../rules/example { example_plan }
import ../rules/plans { Plan }

with test_tabs

const a_week_to_three = Lengths { shortest: 7, longest: 21 }

fn press_all(tab: BrowserTab, field: Str, keys: Str) {
  tab.focus(field)
  for pressed in keys.words() { tab.press(pressed) }
}

test "typing 14 as the longest stay leaves the shortest alone, and is one step of Undo" {
  set_time_limit(120s)
  tab = open_with(Plan { ..example_plan(2027), lengths: a_week_to_three })
  tab.press_in("Longest stay", "1")
  wait(each(0s, 2s))
  for pressed in ["4", each("tab", "enter")] { tab.press(pressed) }
  expect house_rules(tab) == "7 to 14"
  tab.click("Undo")
  expect house_rules(tab) == "7 to 21" and tab.is_disabled("Undo")
}

test "a typed number moves the other rule only if the whole of it passes that one" {
  (longest, keys, expected) = each((28, "2 1 tab", "7 to 21"), (21, "5 tab", "5 to 5"))
  tab = open_with(Plan { ..one_fortnight(), lengths: Lengths { shortest: 7, longest } })
  press_all(tab, "Longest stay", keys)
  expect house_rules(tab) == expected
}

test "a typed number asks about an agreed stay only if the whole of it doesn't fit" {
  anns = stay_of(0, days(7, 10, 21))
  tab = open_with(Plan { ..one_fortnight(), lengths: a_week_to_three, agreed: [anns] })
  press_all(tab, "Longest stay", "1 4 tab")
  expect tab.count(css("dialog")) == 0 and saved_in(tab).agreed == [anns]
  press_all(tab, "Longest stay", "1 0 {each("tab", "enter")}")
  expect asked_about(tab) == ["Ann, 10–21 Jul"] and tab.is_focused("Cancel")
  tab.click("Cancel")
  expect saved_in(tab).agreed == [anns] and house_rules(tab) == "7 to 14"
  expect tab.is_focused("Longest stay")
}

test "the keys of a house rule step, correct and give up a number" {
  (keys, expected) = each(
    ("home down pagedown right enter", "6 to 6"),
    ("home end pageup up left tab", "7 to 23"),
    ("up 1 1 enter", "7 to 11"),
    ("1 9 backspace 2 tab", "7 to 12"),
    ("1 backspace tab", "7 to 21"),
    ("1 escape tab", "7 to 21"),
    ("１ ４ tab", "7 to 14"),
    ("1 4 enter 9 ctrl+z tab", "7 to 14"),
    ("1 4 enter ctrl+z tab", "7 to 21"),
  )
  tab = open_with(Plan { ..one_fortnight(), lengths: a_week_to_three })
  press_all(tab, "Longest stay", keys)
  expect house_rules(tab) == expected
}

test "a number that no stay can have is refused, and a choice from the list counts at once" {
  tab = open_with(Plan { ..one_fortnight(), lengths: a_week_to_three })
  press_all(tab, "Longest stay", each("0 enter", "2 9 enter", "1 4 4 4 tab"))
  expect tab.is_visible("A stay can be from 1 to 28 nights.") and house_rules(tab) == "7 to 21"
  tab.press_in("Longest stay", "1")
  tab.type("Longest stay", "9 nights")
  expect saved_in(tab).lengths == Lengths { shortest: 7, longest: 9 }
  tab.press("tab")
  expect house_rules(tab) == "7 to 9"
}

test "in a house rule's open list, Enter chooses at once, and Escape chooses nothing" {
  (keys, longest) = each(("space up enter", 20), ("space home escape", 21))
  tab = open_with(Plan { ..one_fortnight(), lengths: a_week_to_three })
  press_all(tab, "Longest stay", keys)
  expect saved_in(tab).lengths == Lengths { shortest: 7, longest }
  wait(1s)
  tab.press("tab")
  expect house_rules(tab) == "7 to {longest}"
}

test "the click that finishes a typed number also paints its night, unless there's a question" {
  anns = stay_of(0, days(7, 10, 21))
  (keys, is_asked) = each(("1 4", false), ("1 0", true))
  tab = open_with(Plan { ..one_fortnight(), lengths: a_week_to_three, agreed: [anns] })
  press_all(tab, "Longest stay", keys)
  if each(true, false) { tab.click(in_wishes(1, 6)) } else { tab.tap(in_wishes(1, 6)) }
  if is_asked { tab.click("Release and go on") }
  expect house_rules(tab) == "7 to {keys.replace(" ", "")}"
  expect count_longed_for(tab) == if is_asked { 14 } else { 15 }
}

const list_keys = "0 1 1 2 2 4 9 up down left right home end pageup pagedown backspace x"

test "whatever is pressed in a house rule, only the number that's there at the end counts" {
  set_time_limit(120s)
  (field, ending) = (each("Shortest stay", "Longest stay"), each("enter", "tab", "click"))
  first = Plan { ..Plan("The Hut", 2027, ["Ann"]), lengths: a_week_to_three }
  tab = open_with(first)
  keys = list_keys.words().list()
  var rng = random.new(field.size * ending.size)
  for _ in 0..8 {
    tab.focus(field)
    for _ in 0..rng.between(1, 3) {
      tab.press(keys[rng.below(keys.size)])
      expect saved_in(tab) == first
    }

    // Enter would open the list if nothing had been typed.
    tab.press(keys[rng.below(9)])
    nights = tab.value(field).to_int() else 0
    if ending == "click" { tab.click("Wishes") } else { tab.press(ending) }
    expect house_rules(tab)
      == if not (1 <= nights <= 28) {
        "7 to 21"
      } else if field == "Shortest stay" {
        "{nights} to {max(nights, 21)}"
      } else {
        "{min(nights, 7)} to {nights}"
      }

    if house_rules(tab) != "7 to 21" { tab.click("Undo") }
    expect saved_in(tab) == first and tab.is_disabled("Undo")
  }
}
