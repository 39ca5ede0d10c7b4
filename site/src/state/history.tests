import test_tabs { css }
import ../browsing { count_longed_for, open_with, saved_in }
import ../families { days }

with test_tabs

test "Undo goes back 200 steps, and no further" {
  set_time_limit(120s)
  var expected = Plan("The Hut", 2027, ["Ann"])
  tab = open_with(expected)
  for night in 0..201 { tab.click(css("#night-{night}")) }
  expect count_longed_for(tab) == 201
  for _ in 0..200 { tab.click("Undo") }
  expected.paint(0, [days(1, 1, 1)], :longed_for)
  expect saved_in(tab) == expected and tab.is_disabled("Undo")
}
