import json
import test_tabs { BrowserTab, css, open_tab }
import ../browsing { cabin_field, in_wishes, saved_in }
import ../families { days }
import ../rules/example { example_cabin, example_plan }
import ../rules/plans { Plan }

with test_tabs

// The pointer is placed by the window, so it doesn't follow a target that moves.
fn click_and_slip(tab: BrowserTab, target: Str) {
  box = tab.bounding_box(target)
  (x, y) = (box.x + box.width / 2.0, box.y + box.height / 2.0)
  tab.point_at(css("html"), x, y)
  tab.pointer_down()
  tab.point_at(css("html"), x + 1.0, y)
  tab.pointer_up()
}

fn open_and_type_name() -> BrowserTab {
  tab = open_tab("/")
  tab.resize(1300, 1000)
  tab.type(cabin_field, "Our hut")
  tab
}

test "the click that ends the example's renaming paints just its own night" {
  tab = open_and_type_name()
  click_and_slip(tab, in_wishes(1, 6))
  var expected = example_plan(2027)
  expected.cabin = "Our hut"
  expected.paint(0, [days(1, 6, 6)], :longed_for)
  expect saved_in(tab) == expected and not tab.is_visible("Start your own")
}

test "the click that ends the example's renaming can open Calendar" {
  tab = open_and_type_name()
  click_and_slip(tab, "Calendar")
  expect tab.texts(css(".sheet h2")) == ["Our hut, 2027"]
}

test "the click that ends the example's renaming can start a plan from the banner itself" {
  tab = open_and_type_name()
  click_and_slip(tab, "Start your own")
  expect tab.is_visible("Start painting")
}

test "whatever a press finishes, the page keeps still under it, and only its night is painted" {
  set_time_limit(120s)
  (example, own) = (Plan(example_cabin, 2027, ["Ann"]), Plan("Hut", 2027, ["Ann"]))
  (saved, field, keys) = each(
    (json.encode(example), cabin_field, "x"),
    (json.encode(example).replace(example_cabin, "{example_cabin}x"), cabin_field, "backspace"),
    (json.encode(example), cabin_field, "ctrl+a backspace"),
    (json.encode(own), "Longest stay", "7"),
    ("unreadable", "Longest stay", "7"),
  )
  tab = open_tab("/")
  tab.resize(1300, 1000)
  tab.store(:unsent, "plan", saved, is_heard: false)
  tab.reload()
  tab.focus(field)
  if field == cabin_field { tab.press("end") }
  for pressed in keys.words() { tab.press(pressed) }

  night = in_wishes(1, 6)
  before = tab.bounding_box(night)
  if each(true, false) {
    tab.hover(night)
    tab.pointer_down()
    expect tab.bounding_box(night) == before
    tab.pointer_up()
  } else {
    tab.tap(night)
  }

  expect tab.texts(css("#month-0 .wish-longed_for")) == ["6"]
  has_banner = saved_in(tab).cabin == example_cabin
  expect tab.is_visible("Start your own") == has_banner

  // Unless a banner has had to be given room, a second click finds the same night.
  expect has_banner or tab.bounding_box(night) == before
}
