import test_tabs { BrowserTab, css, open_tab }
import ../browsing {
  asked_about, days_longed_for, open_calendar, open_with, save_elsewhere, saved_in, standings,
  stay_lines, type_nights,
}
import ../families { ann_has_booked, days, march_and_july, one_fortnight, partly_closed, stay_of }
import ../rules/dates { Span }
import ../rules/example { example_plan }
import ../rules/links { read_link, write_link }

with test_tabs

fn submit_closing(tab: BrowserTab, first: Str, last: Str) {
  type_nights(tab, first, last)
  tab.press_in("Close these nights", "enter")
}

// Each end is a month and a day of 2027, as in "07-10".
fn close_nights(tab: BrowserTab, first: Str, last: Str) {
  tab.press_in("Close nights", "enter")
  submit_closing(tab, "2027-{first}", "2027-{last}")
}

fn runs(tab: BrowserTab) -> List<Text> { tab.texts(css(".closed-runs b")) }

test "closed nights are left out of the calendar, and reopening them brings the first one back" {
  tab = open_calendar(one_fortnight())
  before = stay_lines(tab)
  close_nights(tab, "07-10", "07-13")
  expect runs(tab) == ["10–13 Jul"] and tab.is_focused("Close nights")
  expect stay_lines(tab).sorted()
    == ["Mon 19 Jul → Sat 24 Jul 5 nights", "Wed 14 Jul → Mon 19 Jul 5 nights"]
  expect tab.texts(css(".standing small:first-of-type"))
    == List.filled(2, "Gets 500 of its 1,000 points")
  tab.click("Envy")
  expect tab.texts(css(".worth.free")) == ["0", "0"]
  tab.click("Wishes")
  expect days_longed_for(tab)[..5] == ["10", "11", "12", "13", "14"]

  tab.click("Calendar")
  tab.press_in("Reopen 10–13 Jul", "enter")
  expect stay_lines(tab) == before and runs(tab) == [] and tab.is_focused("Close nights")
  tab.click("Undo")
  expect saved_in(tab) == partly_closed()
}

test "runs that touch or overlap become one, and each closing is one step of Undo" {
  tab = open_calendar(one_fortnight())
  for (first, last) in [("22", "22"), ("01", "10"), ("11", "15"), ("14", "20"), ("02", "03")] {
    close_nights(tab, "09-{first}", "09-{last}")
  }

  // The last of those was closed already, so it isn't a step.
  expect runs(tab) == ["1–20 Sep", "22 Sep"]
  tab.click("Undo")
  expect runs(tab) == ["1–15 Sep", "22 Sep"]
  tab.click("Reopen 1–15 Sep")
  expect runs(tab) == ["22 Sep"]
}

test "Close nights refuses dates that are backward, outside the year or missing, with the reason" {
  tab = open_calendar(partly_closed())
  tab.click("Close nights")
  for (first, last, expected) in [
    ("2027-10-20", "2027-10-10", "The last night can't be before the first."),
    ("2027-12-30", "2028-01-02", "All of the nights have to be in 2027."),
    ("2027-10-20", "2027-10-19", "The last night can't be before the first."),
    ("2026-12-31", "2027-01-02", "All of the nights have to be in 2027."),
    ("2028-01-05", "2027-12-30", "The last night can't be before the first."),
    ("2027-10-20", "", "Choose the first and the last night."),
  ] {
    submit_closing(tab, first, last)
    expect tab.texts(css("dialog .danger")) == [expected]
    expect saved_in(tab) == partly_closed() and tab.is_disabled("Undo")
  }
}

test "a household that wants only closed nights is told so, and the whole year can be closed" {
  tab = open_calendar(march_and_july())
  close_nights(tab, "03-01", "03-31")
  expect standings(tab)
    == ["The nights it wants are closed", "Gets 1,000 of its 1,000 points", "Envies nobody"]
  expect stay_lines(tab) == ["Sat 10 Jul → Wed 14 Jul 4 nights"]
  tab.click("Envy")
  expect tab.is_visible("Nobody envies anybody")

  tab.click("Calendar")
  close_nights(tab, "01-01", "12-31")
  expect runs(tab) == ["1 Jan – 31 Dec"] and stay_lines(tab) == []
  tab.click("Envy")
  expect tab.texts(css(".worth b")) == List.filled(6, "0")
  tab.click("Trades")
  expect tab.has_text(css(".summary"), "nothing to divide")
  for label in ["Wishes", "Christmas"] { tab.click(label) }
  expect tab.texts(css(".brush small"))[0] == "8 closed nights"
}

test "the example stays closed until May after a reload and in a link, until it's reopened" {
  set_time_limit(120s)
  tab = open_calendar(example_plan(2027))
  before = stay_lines(tab)
  close_nights(tab, "01-01", "04-30")
  after = stay_lines(tab)
  expect tab.count(css(":is(#planner-1, #planner-2, #planner-3, #planner-4) .bar")) == 0
  expect tab.count(css("#planner-5 .bar")) > 0 and tab.is_visible("25–28 Mar: closed")

  tab.reload()
  cousin = open_tab("/#plan={write_link(saved_in(tab))}", browser: "phone")
  for it in [tab, cousin] {
    it.press_in("Calendar", "enter")
    expect stay_lines(it) == after and runs(it) == ["1 Jan – 30 Apr"]
  }

  tab.click("Reopen 1 Jan – 30 Apr")
  expect stay_lines(tab) == before and before.size == 63
}

test "a new plan has no closed nights, even for the same year" {
  tab = open_with(partly_closed())
  tab.click("New plan")
  tab.type("Year", each("2027", "2028"))
  tab.click("Start painting")
  expect saved_in(tab).closed == [] and saved_in(tab).households[0].nights_painted() == 0
}

test "closing a night of an agreed stay asks about just that stay, and going on is one step" {
  bos = stay_of(1, days(7, 20, 21))
  plan = Plan { ..ann_has_booked(), agreed: ann_has_booked().agreed + [bos] }
  tab = open_calendar(plan)
  close_nights(tab, "07-19", "07-19")
  expect asked_about(tab) == ["Ann, 10–19 Jul"] and tab.is_focused("Cancel")
  tab.press("enter")
  expect saved_in(tab) == plan and tab.is_disabled("Undo") and tab.is_focused("Close nights")

  close_nights(tab, "07-19", "07-19")
  tab.press_in("Release and go on", "enter")
  expect runs(tab) == ["19 Jul"] and saved_in(tab).agreed == [bos]
  expect tab.is_focused("Close nights")
  tab.click("Undo")
  expect saved_in(tab) == plan and tab.is_disabled("Undo")
}

test "a tab that has fallen behind neither closes nor reopens anything" {
  tab = open_calendar(partly_closed())
  newer = Plan { ..march_and_july(), closed: [days(7, 10, 13)] }
  save_elsewhere(tab, newer, is_heard: false)
  if each(true, false) {
    close_nights(tab, "03-01", "03-31")
  } else {
    tab.click("Reopen 10–13 Jul")
  }

  expect saved_in(tab) == newer and tab.has_text(css("body"), "changed in another tab")
}

test "every other night of a leap year can be closed, with stays agreed on all the rest" {
  set_time_limit(120s)
  var plan = Plan("The Hut", 2028, ["Ann", "Bo", "Cy", "Di", "Ed", "Flo", "Gus", "Hal"])
  plan.set_shortest(1)
  for household in 0..8 { plan.paint(household, [Span { from: 0, to: 366 }], :welcome) }
  plan.closed = List.filled_by(183, it => Span.between(2 * it, 2 * it))
  tab = open_calendar(plan)
  tab.click("Agree all")
  expect runs(tab).size == 183 and saved_in(tab).agreed.size == 183
  expect read_link(write_link(saved_in(tab))) == saved_in(tab)
  tab.resize(390, 844)
  expect not tab.overflows_horizontally(css("html"))

  tab.click("Close nights")
  submit_closing(tab, "2028-01-01", "2028-12-31")
  expect tab.count(css(".misfits li")) == 183
  tab.click("Release and go on")
  expect runs(tab) == ["1 Jan – 31 Dec"] and tab.count(css(".closed")) == 366
}
