// Opening the page and reading it back, for the page tests. Their plans are in families.tests.
import json
import test_tabs { BoundingBox, BrowserTab, css, open_blank_tab, open_tab }
import ./families { night_at }
import ./rules/plans { Plan }

pub fn open_with(plan: Plan) -> BrowserTab {
  tab = open_tab("/")
  save_elsewhere(tab, plan)
  tab
}

pub fn open_sheet(plan: Plan, sheet: Str) -> BrowserTab {
  tab = open_with(plan)
  tab.click(sheet)
  tab
}

pub fn open_calendar(plan: Plan) -> BrowserTab { open_sheet(plan, "Calendar") }

pub fn open_on_phone(plan: Plan) -> BrowserTab {
  tab = open_blank_tab()
  tab.add_touch_screen()
  tab.resize(390, 844)
  tab.visit("/")
  save_elsewhere(tab, plan)
  tab
}

// Saves a plan as another tab would. A tab that the browser has frozen doesn't hear of it.
pub fn save_elsewhere(tab: BrowserTab, plan: Plan, is_heard: Bool = true) {
  tab.store(:unsent, "plan", json.encode(plan), is_heard: is_heard)
}

pub fn saved_in(tab: BrowserTab) -> Plan { json.decode<Plan>(tab.stored(:unsent, "plan") else "") }

pub const cabin_field = "The cabin's name"

pub const try_again =
  "The plan had been changed in another tab. This is the latest, so try that again."

// The button that paints a night.
pub fn in_wishes(month: Int, day: Int) -> Text { css("#night-{night_at(month, day)}") }

// A night's box in Calendar's planner, or a `part` of it.
pub fn in_planner(month: Int, day: Int, part: Str = "") -> Text {
  css("[data-night='{night_at(month, day)}'] {part}")
}

pub fn type_nights(tab: BrowserTab, first: Str, last: Str) {
  tab.type("First night", first)
  tab.type("Last night", last)
}

pub fn household_names(tab: BrowserTab) -> List<Text> { tab.texts(css(".household b")) }

// The lines on the households' cards, such as "Gets 500 of its 1,000 points" and "Envies Bo".
pub fn standings(tab: BrowserTab) -> List<Text> { tab.texts(css(".standing small")) }

// The shortest and the longest stay, as in "2 to 10".
pub fn house_rules(tab: BrowserTab) -> Text {
  "{tab.value("Shortest stay")} to {tab.value("Longest stay")}"
}

// The day of the month of each night that's longed for in Wishes.
pub fn days_longed_for(tab: BrowserTab) -> List<Text> { tab.texts(css(".night.wish-longed_for")) }

pub fn count_longed_for(tab: BrowserTab) -> Int { tab.count(css(".night.wish-longed_for")) }

// Each household's whole list in Calendar, with its name.
pub fn stay_lists(tab: BrowserTab) -> List<Text> { tab.texts(css(".stay-lists section")) }

// Each line of those lists, as in "Sat 10 Jul → Tue 20 Jul 10 nights".
pub fn stay_lines(tab: BrowserTab) -> List<Text> { tab.texts(css(".stay-lists li")) }

// Just the dates of each line, as in "Sat 10 Jul → Tue 20 Jul".
pub fn listed_dates(tab: BrowserTab) -> List<Text> { tab.texts(css(".stay-lists li span")) }

pub fn agreed_dates(tab: BrowserTab) -> List<Text> { tab.texts(css(".stay-lists li.agreed span")) }

// The agreed stays that the page is asking whether to release.
pub fn asked_about(tab: BrowserTab) -> List<Text> { tab.texts(css(".misfits li")) }

pub fn is_within(a: BoundingBox, b: BoundingBox) -> Bool {
  b.x <= a.x and a.x + a.width <= b.x + b.width and b.y <= a.y and a.y + a.height <= b.y + b.height
}
