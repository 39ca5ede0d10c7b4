import test_tabs { css, open_tab }
import ../browsing {
  agreed_dates, asked_about, in_planner, in_wishes, open_calendar, open_on_phone, save_elsewhere,
  saved_in, stay_lines, stay_lists,
}
import ../families { ann_has_booked, days, one_fortnight, stay_of }
import ../rules/dates { Span }
import ../rules/example { example_plan }
import ../rules/links { read_link, write_link }

with test_tabs

test "agreeing a stay of the example moves none, after a reload or in a link, and nor does Agree all" {
  set_time_limit(120s)
  tab = open_calendar(example_plan(2027))
  before = stay_lists(tab)
  expect tab.count(css(".stay-lists li")) == 63
  tab.click("Agree Astrid & Jon, 5–14 Jul")
  expect stay_lists(tab) == before and agreed_dates(tab) == ["Mon 5 Jul → Thu 15 Jul"]

  tab.reload()
  cousin = open_tab("/#plan={write_link(saved_in(tab))}", browser: "phone")
  for it in [tab, cousin] {
    it.press_in("Calendar", "enter")
    expect stay_lists(it) == before and agreed_dates(it) == ["Mon 5 Jul → Thu 15 Jul"]
  }

  tab.click("Agree all")
  expect stay_lists(tab) == before and agreed_dates(tab).size == 63 and tab.is_disabled("Agree all")
  others = agreed_dates(tab).filter(stay => stay != "Tue 4 May → Fri 14 May")
  for target in ["Paint for Cousin Pim", "Impossible", in_wishes(5, 4)] { tab.click(target) }
  expect asked_about(tab) == ["Cousin Pim, 4–13 May"]
  for label in ["Release and go on", "Calendar"] { tab.click(label) }
  expect agreed_dates(tab) == others and others.size == 62
}

test "Agree all and Release all are each one step of Undo" {
  tab = open_calendar(one_fortnight())
  expect tab.is_disabled("Release all")
  for label in ["Agree all", "Release all"] { tab.click(label) }
  expect saved_in(tab) == one_fortnight() and agreed_dates(tab) == []
  tab.click("Undo")
  expect agreed_dates(tab).size == 3
  tab.click("Undo")
  expect agreed_dates(tab) == [] and tab.is_disabled("Undo")
}

test "an agreed stay is marked on just its own nights, and in print the mark is explained" {
  plan = Plan {
    ..ann_has_booked(),
    agreed: ann_has_booked().agreed + [stay_of(1, days(12, 30, 31))],
  }

  tab = open_calendar(plan)
  tab.set_printing(each(false, true))
  expect tab.texts(css(".planner-night.agreed .date")).join(" ")
    == "10 11 12 13 14 15 16 17 18 19 30 31"
  expect tab.texts(css(".date:has(svg)")) == ["10", "30"]
  expect tab.texts(css(".holidays dd")).last() == "30–31 Dec: Bo (agreed)"
  expect tab.has_text(css(".key"), "A padlock and a frame mark an agreed stay")
  expect tab.count(css(".padlock.agreed")) == 2
}

test "on paper only an agreed stay has a padlock, and a calendar with none has no key" {
  tab = open_calendar(ann_has_booked())
  (anns, bos) = (css(".color-lake .padlock"), css(".color-pine .padlock"))
  expect tab.is_visible(bos)
  tab.set_printing(true)
  expect tab.is_visible(anns) and not tab.is_visible(bos) and tab.is_visible(css(".agreed-key"))
  save_elsewhere(tab, one_fortnight())
  expect not tab.is_visible(css(".agreed-key"))
}

test "a finger agrees and releases a stay, by its bar or by its padlock" {
  set_time_limit(120s)
  tab = open_on_phone(ann_has_booked())
  for target in ["Calendar", in_planner(7, 21, part: ".bar"), "Agree"] { tab.tap(target) }
  expect agreed_dates(tab) == ["Sat 10 Jul → Tue 20 Jul", "Tue 20 Jul → Sat 24 Jul"]
  for target in ["Release Bo, 20–23 Jul", in_planner(7, 15, part: ".bar"), "Cancel"] {
    tab.tap(target)
  }

  expect saved_in(tab) == ann_has_booked()
  for target in [in_planner(7, 15, part: ".bar"), "Release"] { tab.tap(target) }
  expect saved_in(tab) == one_fortnight()
}

test "a tab that has fallen behind neither agrees nor releases anything" {
  tab = open_calendar(ann_has_booked())
  newer = Plan { ..ann_has_booked(), agreed: [stay_of(0, days(7, 12, 21))] }
  save_elsewhere(tab, newer, is_heard: false)
  tab.click(each("Agree Bo, 20–23 Jul", "Release Ann, 10–19 Jul", "Agree all", "Release all"))
  expect saved_in(tab) == newer and agreed_dates(tab) == ["Mon 12 Jul → Thu 22 Jul"]
}

test "a leap year of one-night stays among eight households can all be agreed, shared and released" {
  set_time_limit(120s)
  var plan = Plan("The Hut", 2028, ["Ann", "Bo", "Cy", "Di", "Ed", "Flo", "Gus", "Hal"])
  plan.set_longest(1)
  for night in 0..366 {
    plan.paint(night % 8, [Span.between(night, night)], :welcome)
  }

  tab = open_calendar(plan)
  tab.click("Agree all")
  expect saved_in(tab).agreed.size == 366 and read_link(write_link(saved_in(tab))) == saved_in(tab)
  tab.type("Shortest stay", "2 nights")
  expect tab.count(css(".misfits li")) == 366
  for label in ["Cancel", "Release all"] { tab.click(label) }
  expect saved_in(tab) == plan
}

test "releasing one of two stays that were agreed as shown moves none, even after a reload" {
  set_time_limit(120s)
  tab = open_calendar(example_plan(2027))
  before = stay_lists(tab)
  for label in ["Agree Astrid & Jon, 5–14 Jul", "Agree Cousin Pim, 4–13 May"] { tab.click(label) }
  tab.click("Release Astrid & Jon, 5–14 Jul")
  tab.reload()
  tab.press_in("Calendar", "enter")
  expect stay_lists(tab) == before and stay_lines(tab).size == 63
  expect agreed_dates(tab) == ["Tue 4 May → Fri 14 May"]
  tab.click("Trades")
  expect tab.texts(css(".agreements")) == ["1 stay was agreed afterward, which changed nothing."]
}
