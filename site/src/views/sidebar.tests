import test_tabs { BrowserTab, css }
import ../browsing {
  household_names, in_wishes, open_calendar, open_on_phone, open_with, save_elsewhere, saved_in,
  standings, stay_lines,
}
import ../families { ann_and_bo, days }

with test_tabs

fn save_as(tab: BrowserTab, name: Str) {
  tab.type("Name", name)
  tab.click("Save")
}

test "each household shows its points, and whom it envies" {
  expect standings(open_with(ann_and_bo())) == [
    "Gets 286 of its 1,000 points",
    "Envies Bo",
    "Gets 1,000 of its 1,000 points",
    "Envies nobody",
  ]
}

test "the chosen household is the one that's painted, and the year is divided again" {
  tab = open_with(ann_and_bo())
  for label in ["Paint for Bo", "Impossible", "Easter"] { tab.click(label) }
  expect standings(tab)[..2] == ["Gets 1,000 of its 1,000 points", "Envies nobody"]
}

test "the stays follow the house rules" {
  tab = open_calendar(ann_and_bo())
  tab.type("Shortest stay", "3 nights")
  expect stay_lines(tab) == ["Tue 29 Jun → Sat 3 Jul 4 nights", "Wed 29 Dec → Sat 1 Jan 3 nights"]
  tab.type("Longest stay", "1 night")
  expect tab.value("Shortest stay") == "1"
  expect tab.texts(css(".stay-lists small")) == List.filled(5, "1 night")
}

test "a new household needs a name of its own, and is then ready to paint" {
  tab = open_calendar(ann_and_bo())
  tab.click("Add a household")
  save_as(tab, " ")
  expect tab.is_visible("A name needs from 1 to 30 characters.")
  save_as(tab, "bo")
  expect tab.is_visible("Two households can't have the same name.")
  save_as(tab, "Cy")
  expect household_names(tab) == ["Ann", "Bo", "Cy"]
  expect tab.is_visible("Cy, when would you like to go?")
  expect standings(tab).last() == "Hasn't wished for a night yet"
}

test "a household that's removed comes back with Undo, and the last one can't be removed" {
  tab = open_with(ann_and_bo())
  for label in ["Paint for Bo", "Edit Bo", "Remove", "Edit Ann", "Remove"] { tab.click(label) }
  expect tab.is_visible("A plan needs at least one household.")
  tab.click("Cancel")
  expect household_names(tab) == ["Ann"] and tab.is_visible("Ann, when would you like to go?")
  tab.click("Undo")
  expect standings(tab)[1] == "Envies Bo"
  tab.press("ctrl+shift+z")
  expect household_names(tab) == ["Ann"]
  tab.press("ctrl+z")
  expect household_names(tab) == ["Ann", "Bo"] and tab.is_disabled("Undo")
}

test "a rename finds its household after another tab has moved it, and Undo spares that tab's work" {
  tab = open_with(ann_and_bo())
  tab.click("Christmas")
  tab.click("Edit Bo")
  save_elsewhere(tab, Plan("The Hut", 2027, ["Bo", "Cy"]))
  save_as(tab, "Bodil")
  expect household_names(tab) == ["Bodil", "Cy"]
  tab.click("Undo")
  expect household_names(tab) == ["Bo", "Cy"] and tab.is_disabled("Undo")
}

// Eight households with long names all long for one week, so that some envy most of the others.
fn crowded_week(cabin: Str) -> Plan {
  names: List<Text> = List.filled_by(8, it => "The Featherstonehaughs, no. {it + 1}")
  var plan = Plan(cabin, 2027, names.map(name => name[..]))
  for household in 0..8 { plan.paint(household, [days(7, 10, 16)], :longed_for) }
  plan
}

test "on a phone with eight households, January's first nights are on the first screen" {
  // The example's name brings its banner too.
  tab = open_on_phone(
    crowded_week(each("The Hut", "Great-Grandma Solveig's Cabin", "Loon Lake Cabin"))
  )
  first = tab.bounding_box(in_wishes(1, 1))
  expect first.y + first.height <= 844.0
  expect not tab.overflows_horizontally(css("html"))
}

test "on a phone, January is on the first screen even if a brush says that some nights are closed" {
  tab = open_on_phone(crowded_week("Loon Lake Cabin"))
  save_elsewhere(tab, Plan { ..saved_in(tab), closed: [days(7, 10, 11)] })
  expect tab.is_visible("5 open nights × 200.0 points")
  first = tab.bounding_box(in_wishes(1, 1))
  expect first.y + first.height <= 844.0
}

test "on a phone, the last household and the house rules are still in reach, and envy still shows" {
  tab = open_on_phone(crowded_week("The Hut"))
  tab.tap("Paint for The Featherstonehaughs, no. 8")
  expect tab.is_visible("The Featherstonehaughs, no. 8, when would you like to go?")
  expect standings(tab).last() == "Envies 4 households"
  expect not tab.is_visible("Longest stay")
  tab.tap(css(".unfold"))
  tab.type("Longest stay", "7 nights")
  expect tab.is_visible("Longest stay") and tab.value("Longest stay") == "7"
}
