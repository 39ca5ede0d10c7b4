// A family that's small enough to work out by hand, for the page tests.
import json
import test_tabs { BrowserTab, open_tab }
import ./rules/dates { Span, night_of }
import ./rules/plans { Plan }

pub fn days(month: Int, first: Int, last: Int) -> Span {
  Span.between(night_of(2027, month, first), night_of(2027, month, last))
}

// Ann and Bo long for the same two nights of Easter, which can't be split. Ann's wishes weigh 14
// and Bo's 12, so it's fairer for Bo to have them, and Ann is left with 4 out of 14.
pub fn ann_and_bo() -> Plan {
  var plan = Plan("The Hut", 2027, ["Ann", "Bo"])
  for household in 0..2 {
    plan.paint(household, [days(3, 25, 28)], :impossible)
    plan.paint(household, [days(3, 26, 27)], :longed_for)
  }

  plan.paint(0, [days(6, 29, 30), days(7, 1, 2)], :welcome)
  plan.paint(1, [days(12, 30, 31)], :welcome)
  plan
}

pub fn open_with(plan: Plan) -> BrowserTab {
  tab = open_tab("/")
  tab.store(:local, "plan", json.encode(plan))
  tab
}
