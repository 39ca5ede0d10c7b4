import json
import test_tabs { css, open_tab }
import ../browsing { count_longed_for, household_names, open_with, save_elsewhere, try_again }
import ../families { ann_and_bo }
import ../rules/links { write_link }
import ../rules/plans { Plan }

with test_tabs

test "two tabs paint in turn, and neither loses the other's nights" {
  first = open_with(Plan("The Hut", 2027, ["Ann"]))
  second = open_tab("/")
  first.click("Easter")
  second.click("New Year")
  first.click("Christmas")
  expect count_longed_for(first) == 10 and count_longed_for(second) == 10
}

test "a link asks before it replaces work that this tab hadn't heard of" {
  tab = open_tab("/")
  save_elsewhere(tab, ann_and_bo(), is_heard: false)
  tab.visit("/#plan={write_link(Plan("Seaview", 2028, ["Cy"]))}")
  expect tab.is_visible("Your plan is for 2027, so the two can't be mixed.")
  expect tab.stored(:unsent, "plan") == json.encode(ann_and_bo())
}

test "a tab that has fallen behind catches up, and doesn't save over the newer plan" {
  tab = open_with(Plan("Old", 2027, ["Bo", "Ann"]))
  for label in ["Christmas", "Midsummer", "Undo"] { tab.click(label) }
  save_elsewhere(tab, ann_and_bo(), is_heard: false)
  steps = each("New Year", "Undo", "Redo", "Edit Bo,Remove", "New plan,Start painting")
  for label in steps.split(',') { tab.click(label) }
  expect tab.stored(:unsent, "plan") == json.encode(ann_and_bo())
  expect tab.texts(css("h1")) == ["The Hut 2027"] and tab.is_disabled("Undo")
  expect tab.is_visible(try_again) and not tab.has_text(css("body"), "Removed")
}

test "a dialog stays open while its tab catches up, and works at the second try" {
  tab = open_with(Plan("Old", 2027, ["Bo", "Ann"]))
  tab.click("Edit Bo")
  save_elsewhere(tab, ann_and_bo(), is_heard: false)
  for _ in 0..2 { tab.click("Remove") }
  expect household_names(tab) == ["Ann"] and tab.has_text(css("body"), "Removed")
}
