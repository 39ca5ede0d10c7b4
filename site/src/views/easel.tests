import test_tabs { css }
import ../browsing { count_longed_for, open_with }
import ../families { ann_and_bo, days, march_and_july, until_may }

with test_tabs

test "each brush says how many nights it has painted, and what each is worth" {
  expect open_with(ann_and_bo()).texts(css(".brush small"))
    == ["2 nights × 357.1 points", "4 nights × 71.4 points", "2 nights", "357 nights"]
}

test "a brush counts only the open nights, and says so if it has painted closed ones" {
  var plan = march_and_july()
  plan.paint(0, [days(7, 10, 13)], :longed_for)
  plan.paint(0, [days(4, 1, 3)], :welcome)
  plan.close(until_may())
  expect open_with(plan).texts(css(".brush small"))
    == ["4 open nights × 250.0 points", "3 closed nights", "0 nights", "354 nights"]
}

test "cousins are told before they paint that points are evened out, and not nights" {
  expect open_with(Plan("The Hut", 2027, ["Ann"])).is_visible(
    "The page evens out points, not nights, so a household that paints few nights gets few. If other nights would do, mark them as welcome."
  )
}

test "longing for the whole year is worth the same as welcoming it" {
  tab = open_with(Plan("The Hut", 2027, ["Ann"]))
  tab.click("The whole year")
  expect tab.texts(css(".brush small"))[..2] == ["365 nights × 2.7 points", "0 nights"]
  tab.click("Welcome")
  tab.click("The whole year")
  expect tab.texts(css(".brush small"))[..2] == ["0 nights", "365 nights × 2.7 points"]
}

test "painting many nights at once spares the impossible ones, unless it's erasing" {
  tab = open_with(ann_and_bo())
  tab.click("Paint all of March")
  expect count_longed_for(tab) == 29
  expect tab.texts(css(".night.wish-impossible")) == ["25", "28"]
  tab.click("Don't mind")
  tab.click("Easter")
  expect count_longed_for(tab) == 27
  expect tab.count(css(".night.wish-impossible")) == 0
}

test "what's painted is still there after a reload" {
  tab = open_with(ann_and_bo())
  tab.click("Every weekend")
  tab.reload()
  expect count_longed_for(tab) == 105
}
