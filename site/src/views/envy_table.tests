import test_tabs { BrowserTab, css }
import ../families { ann_and_bo, days, open_with }

with test_tabs

fn open_envy(plan: Plan) -> BrowserTab {
  tab = open_with(plan)
  tab.click("Envy")
  tab
}

test "each row has one household's view of every share" {
  tab = open_envy(ann_and_bo())
  expect tab.texts(css("th")) == ["In the eyes of", "Ann", "Bo", "Left free"]
  expect tab.texts(css(".color-lake > .worth")) == ["286 its own", "714 envied", "0"]
  expect tab.texts(css(".color-pine > .worth")) == ["0", "1,000 its own", "0"]
  expect tab.texts(css(".grudge")) == ["Ann would rather have the share of Bo, by 428 points."]
  expect tab.is_visible("One household would swap")
}

test "the arrow runs from the envious household, which is at the top, to the envied one" {
  tab = open_envy(ann_and_bo())
  (tail, head) = (tab.attribute(css(".arrow"), "y1"), tab.attribute(css(".arrow"), "y2"))
  expect tail?.to_float() == -74.0 and head?.to_float() == 74.0
  expect tab.attribute(css(".color-lake .ring"), "stroke-dasharray") == "286 1000"
}

test "a wish that no stay can reach is left free, and isn't envy" {
  var plan = Plan("The Hut", 2027, ["Ann", "Bo"])
  plan.paint(0, [days(5, 1, 3)], :impossible)
  plan.paint(0, [days(5, 2, 2), days(6, 1, 3)], :welcome)
  tab = open_envy(plan)
  expect tab.texts(css(".color-lake > .worth")) == ["750 its own", "0", "250"]
  expect tab.is_visible("Nobody envies anybody") and tab.count(css(".arrow")) == 0
}

test "the table is printed with the calendar, and the controls aren't" {
  tab = open_with(ann_and_bo())
  tab.click("Calendar")
  expect tab.is_visible("House rules") and not tab.is_visible("Who envies whom")
  tab.set_printing(true)
  expect tab.is_visible("Who envies whom") and not tab.is_visible("House rules")
}

test "envy that rounds to nothing is still put into words" {
  valued = Valuation { own: 1, shares: [1, 1], free: 998, envied: [1] }
  expect grudge(ann_and_bo(), valued, 0, 1).ends_with("by less than a point.")
}
