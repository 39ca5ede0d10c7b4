import test_tabs { BrowserTab, css, open_tab }
import ../families { days, saved_in }
import ../rules/example { example_plan }

with test_tabs

const cabin_field = "The cabin's name"

// The pointer is placed by the window, so it doesn't follow a target that moves.
fn click_and_slip(tab: BrowserTab, target: Str) {
  box = tab.bounding_box(target)
  (x, y) = (box.x + box.width / 2.0, box.y + box.height / 2.0)
  tab.point_at(css("html"), x, y)
  tab.pointer_down()
  tab.point_at(css("html"), x + 1.0, y)
  tab.pointer_up()
}

fn open_and_type_name() -> BrowserTab {
  tab = open_tab("/")
  tab.resize(1300, 1000)
  tab.type(cabin_field, "Our hut")
  tab
}

test "the click that ends the example's renaming paints just its own night" {
  tab = open_and_type_name()
  click_and_slip(tab, css("#night-5"))
  var expected = example_plan(2027)
  expected.cabin = "Our hut"
  expected.paint(0, [days(1, 6, 6)], :longed_for)
  expect saved_in(tab) == expected and not tab.is_visible("Start your own")
}

test "or it opens Calendar" {
  tab = open_and_type_name()
  click_and_slip(tab, "Calendar")
  expect tab.texts(css(".sheet h2")) == ["Our hut, 2027"]
}
