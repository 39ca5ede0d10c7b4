import test_tabs { BrowserTab, css, wait }
import ../browsing { is_within, listed_dates, open_sheet, open_with }
import ../families { ann_and_bo, ann_has_booked, days, stay_of, three_in_july, whole_year }
import ../rules/example { example_plan }

with test_tabs

// Ann picks all four nights of Easter, and then has to give Bo half. Cy wants nothing.
fn one_easter() -> Plan {
  var plan = Plan("The Hut", 2027, ["Ann", "Bo", "Cy"])
  for household in 0..2 { plan.paint(household, [days(3, 25, 28)], :longed_for) }
  plan
}

fn open_replay(plan: Plan) -> BrowserTab { open_sheet(plan, "Trades") }

test "each step in Trades is told, with everyone's points after it" {
  tab = open_replay(one_easter())
  expect tab.has_text(css(".summary"), "with 0 points. After 1 trade, the worst off has 500.")
  expect tab.texts(css(".story > *"))
    == ["Step 2 of 2: a trade", "25–26 Mar went to Bo, and Ann made way."]
  expect tab.texts(css(".scores li")) == ["Ann 500", "Bo 500", "Cy 0"]
  tab.click("Previous step")
  expect tab.texts(css(".story > *")) == ["Step 1 of 2: a pick", "25–28 Mar went to Ann."]
  expect tab.texts(css(".scores li")) == ["Ann 1,000", "Bo 0", "Cy 0"]
}

test "a household that wants only closed nights isn't the worst off" {
  var plan = one_easter()
  plan.paint(2, [days(1, 1, 4)], :longed_for)
  plan.close(days(1, 1, 31))
  expect open_replay(plan).has_text(css(".summary"), "After 1 trade, the worst off has 500.")
}

test "the drawings in Trades show the step's stays, and everyone's points so far" {
  tab = open_replay(one_easter())
  expect tab.attribute(css(".color-lake polyline"), "points") == "0,270 215,0 430,135"
  expect tab.attribute(css(".color-pine polyline"), "points") == "0,270 215,270 430,135"
  expect tab.attribute(css(".stay.taken.color-pine"), "x") == "{24 * 14}"
  expect tab.attribute(css(".stay.color-lake"), "x") == "{26 * 14}"
  expect tab.attribute(css(".stay.color-lake"), "width") == "27"
}

test "a push tells where each stay in the row moved to, and ends on the calendar" {
  var plan = Plan("The Hut", 2027, ["Ann", "Bo", "Cy", "Di"])
  for household in 0..4 { plan.paint(household, [days(7, 10, 15)], :longed_for) }
  tab = open_replay(plan)
  expect tab.texts(css(".story > *")) == [
    "Step 4 of 4: a trade",
    "9–10 Jul went to Di, and Bo, Cy and Ann made way. Bo moved to 11–12 Jul. Cy moved to 13–14 Jul. Ann moved to 15–16 Jul.",
  ]
  expect tab.texts(css(".scores li")) == ["Ann 167", "Bo 333", "Cy 333", "Di 167"]
  tab.click("Calendar")
  expect listed_dates(tab) == [
    "Thu 15 Jul → Sat 17 Jul",
    "Sun 11 Jul → Tue 13 Jul",
    "Tue 13 Jul → Thu 15 Jul",
    "Fri 9 Jul → Sun 11 Jul",
  ]
}

test "the trade that makes room tells each of its moves" {
  var plan = Plan("The Hut", 2027, ["Ann", "Bo", "Cy"])
  for household, first in [11, 10, 12] {
    plan.paint(household, [whole_year()], :impossible)
    plan.paint(household, [days(7, first, first + 1)], :longed_for)
  }

  tab = open_replay(plan)
  expect tab.texts(css(".story > *"))
    == ["Step 2 of 2: a trade", "10–11 Jul went to Bo, and Ann made way. 12–13 Jul went to Cy."]
  expect tab.texts(css(".scores li")) == ["Ann 0", "Bo 1,000", "Cy 1,000"]
  expect tab.count(css(".stay")) == 2 and tab.count(css(".stay.taken")) == 2
}

test "a swap is told as a step, and ends on the calendar" {
  tab = open_replay(three_in_july())
  expect tab.texts(css(".story > *")) == [
    "Step 4 of 4: a swap",
    "Bo and Cy swapped stays. 13–15 Jul went to Bo, and 10–12 Jul went to Cy.",
  ]
  expect tab.texts(css(".scores li")) == ["Ann 500", "Bo 500", "Cy 667"]
  expect tab.count(css(".stay")) == 3 and tab.count(css(".stay.taken")) == 2
  tab.click("Previous step")
  expect tab.texts(css(".scores li")) == ["Ann 500", "Bo 333", "Cy 333"]
  tab.click("Calendar")
  expect listed_dates(tab)
    == ["Fri 16 Jul → Mon 19 Jul", "Tue 13 Jul → Fri 16 Jul", "Sat 10 Jul → Tue 13 Jul"]
}

test "Play starts again from the first step, and can be paused" {
  tab = open_replay(one_easter())
  tab.click("Play")
  tab.click("Pause")
  wait(5s)
  expect tab.is_visible("Step 1 of 2: a pick")
  tab.click("Play")
  wait(5s)
  expect tab.is_visible("Step 2 of 2: a trade") and tab.is_visible("Play")
}

test "a change of rules while Trades is playing shows the new division" {
  tab = open_replay(ann_and_bo())
  tab.click("Play")
  tab.type("Shortest stay", "3 nights")
  wait(5s)
  expect tab.is_visible("Step 2 of 2: a pick")
  expect tab.has_text(css(".summary"), "No trade was found")
}

test "there's nothing to replay before anyone has painted" {
  expect open_replay(Plan("The Hut", 2027, ["Ann"])).has_text(css(".summary"), "nothing to divide")
}

test "an agreed stay is marked from the first step to the last, which is the calendar" {
  tab = open_replay(ann_has_booked())
  expect tab.texts(css(".agreements")) == ["The year was divided around 1 agreed stay."]
  expect tab.texts(css(".story > *")) == ["Step 2 of 2: a pick", "20–23 Jul went to Bo."]
  expect tab.texts(css(".scores li")) == ["Ann 714", "Bo 286"] and tab.count(css(".stay")) == 2
  expect tab.attribute(css(".padlock"), "transform") == "translate({9 * 14 + 1} 4)"
  tab.click("Previous step")
  expect tab.texts(css(".story small")) == ["Step 1 of 2: what was agreed"]
  expect tab.texts(css(".scores li")) == ["Ann 714", "Bo 0"] and tab.count(css(".padlock")) == 1
}

test "a stay that was agreed as it was shown leaves the steps alone, and is marked once it's there" {
  tab = open_with(one_easter())
  for label in ["Calendar", "Agree Ann, 27–28 Mar", "Trades"] { tab.click(label) }
  expect tab.texts(css(".agreements")) == ["1 stay was agreed afterward, which changed nothing."]
  expect tab.is_visible("Step 2 of 2: a trade") and tab.count(css(".padlock")) == 1
  tab.click("Previous step")
  expect tab.count(css(".padlock")) == 0
}

test "a calendar of nothing but agreed stays is still replayed" {
  tab = open_replay(Plan { ..Plan("The Hut", 2027, ["Ann"]), agreed: [stay_of(0, days(11, 5, 6))] })
  expect tab.has_text(css(".summary"), "No other stay fits")
  expect tab.count(css(".stay")) == 1 and tab.count(css(".padlock")) == 1
}

test "every padlock is whole and inside its own bar, even one of a single night" {
  set_time_limit(120s)
  tab = open_with(example_plan(2027))
  for label in ["Calendar", "Agree all", "Trades"] { tab.click(label) }
  expect tab.count(css(".stay[width='13']")) >= 2
  for width in [390, 800, 1600] {
    tab.resize(width, 844)
    bars = tab.bounding_boxes(css(".stay"))
    padlocks = tab.bounding_boxes(css(".padlock"))
    expect bars.size >= 63 and padlocks.size == bars.size
    for at, padlock in padlocks {
      expect is_within(padlock, bars[at]) and padlock.height > bars[at].height / 3.0
    }
  }
}
