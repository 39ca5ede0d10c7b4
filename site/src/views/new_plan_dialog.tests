import test_tabs { css, open_tab }
import ../browsing { count_longed_for, house_rules, household_names, open_with, standings }
import ../families { ann_and_bo }

with test_tabs

test "a family replaces the example with its own plan" {
  tab = open_tab("/")
  tab.click("Start your own")
  tab.click("Start painting")
  expect tab.is_visible("A plan needs at least one household.")
  tab.type("Year", "2028")
  tab.type("Households, one on each line", "Ann\n\n Bo \n")
  tab.click("Start painting")
  expect tab.texts(css("h1")) == ["Our cabin 2028"]
  expect household_names(tab) == ["Ann", "Bo"]
  expect tab.count(css(".night.wish-blank")) == 366 and not tab.is_visible("Start your own")
}

test "next year's plan keeps the names, and Undo brings this year's back" {
  tab = open_with(ann_and_bo())
  tab.click("New plan")
  tab.click("Start painting")
  expect tab.texts(css("h1")) == ["The Hut 2028"]
  expect household_names(tab) == ["Ann", "Bo"]
  tab.click("Undo")
  expect tab.texts(css("h1")) == ["The Hut 2027"] and tab.is_visible("Envies Bo")
}

test "a new plan keeps the house rules, whatever its year" {
  var plan = ann_and_bo()
  plan.set_shortest(7)
  plan.set_longest(14)
  tab = open_with(plan)
  tab.click("New plan")
  year = each(2028, 2027, 2040)
  if year != 2028 { tab.type("Year", "{year}") }
  tab.click("Start painting")
  expect tab.texts(css("h1")) == ["The Hut {year}"] and house_rules(tab) == "7 to 14"
  expect household_names(tab) == ["Ann", "Bo"]
  expect standings(tab) == List.filled(2, "Hasn't wished for a night yet")
  tab.click("Undo")
  expect tab.texts(css("h1")) == ["The Hut 2027"] and house_rules(tab) == "7 to 14"
  expect count_longed_for(tab) == 2
}

test "a family's first plan has stays of 2 to 10 nights, whatever was tried in the example" {
  tab = open_tab("/")
  tab.type("Shortest stay", "14 nights")
  tab.click("Start your own")
  tab.type("Households, one on each line", "Ann")
  tab.click("Start painting")
  expect household_names(tab) == ["Ann"] and house_rules(tab) == "2 to 10"
}

test "New plan says that the order of the names settles ties" {
  tab = open_with(ann_and_bo())
  tab.click("New plan")
  expect tab.has_text(css("dialog"), "The order of the names settles ties")
}

test "starting afresh warns of the work that it replaces, even in the example" {
  tab = open_tab("/")
  warning = "This takes the place of your plan for 2027."
  tab.click("New plan")
  expect not tab.has_text(css("dialog"), warning)
  for label in ["Cancel", "Paint all of November", "New plan"] { tab.click(label) }
  expect tab.has_text(css("dialog"), warning)
}

test "a plan isn't started without a proper year" {
  tab = open_with(ann_and_bo())
  tab.click("New plan")
  tab.type("Year", each("", "27", "soon"))
  tab.click("Start painting")
  tab.click("Cancel")
  expect tab.texts(css("h1")) == ["The Hut 2027"] and tab.is_disabled("Undo")
}
