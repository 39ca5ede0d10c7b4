import codec
import test_tabs { BrowserTab, css, open_tab }
import ../browsing {
  asked_about, in_wishes, listed_dates, open_with, saved_in, standings, stay_lists,
}
import ../families {
  ann_and_bo, ann_has_booked, days, eight_cousins, night_at, one_fortnight, partly_closed, stay_of,
  three_in_july,
}
import ../rules/dates { Year }
import ../rules/division { Lengths }

with test_tabs

fn shared_from(tab: BrowserTab) -> Text {
  for label in ["Share", "Copy the link", "Close"] { tab.click(label) }
  "/#{(tab.copied() else "").cut('#').1 else ""}"
}

test "a cousin paints on their own phone, and their wishes come back in a link" {
  ann = open_with(ann_and_bo())
  bo = open_tab(shared_from(ann), browser: "phone")
  expect standings(bo) == standings(ann)
  for label in ["Paint for Bo", "Christmas"] { bo.click(label) }
  bo.reload()
  ann.click("Midsummer")

  ann.visit(shared_from(bo))
  expect ann.texts(css("dialog li div")) == [
    "Ann 8 nights painted in the link, and 12 here",
    "Bo 10 nights painted in the link, and 6 here",
  ]
  for label in ["Take the wishes of Bo", "Done", "Calendar"] { ann.click(label) }
  expect ann.is_visible("21–24 Jun: Ann") and ann.is_visible("23–26 Dec: Bo")
}

test "a cousin who opens the link has the same house rules and the same calendar" {
  set_time_limit(120s)
  ann = open_with(eight_cousins(1, Lengths { shortest: 5, longest: 21 }))
  bo = open_tab(shared_from(ann), browser: "phone")
  expect bo.value("Shortest stay") == "5" and bo.value("Longest stay") == "21"
  for tab in [ann, bo] { tab.click("Calendar") }
  expect ann.count(css(".stay-lists li")) > 8
  expect stay_lists(bo) == stay_lists(ann)
}

test "a link asks before it replaces an example that has been changed in any way" {
  tab = open_tab("/")
  match each("wishes", "rules", "households") {
    "wishes" => tab.click("Paint all of November")
    "rules" => tab.type("Longest stay", "14 nights")
    else => for label in ["Edit Cousin Pim", "Remove"] { tab.click(label) }
  }

  work = tab.stored(:unsent, "plan")
  tab.visit("/#plan={write_link(ann_and_bo())}")
  expect tab.is_visible("A link to The Hut, 2027")
  tab.click("Done")
  expect tab.texts(css("h1")) == ["Loon Lake Cabin 2027"]
  expect work is not none and tab.stored(:unsent, "plan") == work
}

test "Undo brings back a plan that a link has replaced" {
  tab = open_with(ann_and_bo())
  tab.visit("/#plan={write_link(Plan("Seaview", 2027, ["Cy"]))}")
  tab.click("Replace my whole plan")
  expect tab.texts(css("h1")) == ["Seaview 2027"]
  tab.click("Undo")
  expect tab.texts(css("h1")) == ["The Hut 2027"] and tab.is_visible("Envies Bo")
}

test "a link to the plan that's here says so" {
  tab = open_with(ann_and_bo())
  tab.visit(shared_from(tab))
  expect tab.is_visible("That link has the plan that's already here.") and tab.is_disabled("Undo")
}

test "a link for another year replaces the plan only if that's asked for" {
  tab = open_with(ann_and_bo())
  link = "/#plan={write_link(Plan("Seaview", 2028, ["Cy"]))}"
  tab.visit(link)
  expect tab.is_visible("Your plan is for 2027, so the two can't be mixed.")
  tab.click("Done")
  expect tab.texts(css("h1")) == ["The Hut 2027"]
  tab.visit(link)
  tab.click("Replace my whole plan")
  expect tab.texts(css("h1")) == ["Seaview 2028"]
}

test "a link that's cut short says so, and changes nothing" {
  tab = open_with(ann_and_bo())
  tab.visit(shared_from(tab)[..200])
  expect tab.is_visible("That link is damaged or cut short. Ask for it again.")
  expect tab.is_visible("Envies Bo")
}

test "a link with the same wishes and other house rules says so" {
  tab = open_with(ann_and_bo())
  var sent = ann_and_bo()
  sent.set_shortest(3)
  tab.visit("/#plan={write_link(sent)}")
  expect tab.is_visible("Its stays last from 3 to 10 nights, and yours from 2 to 10.")
}

test "a cousin who has changed their name isn't counted twice without a warning" {
  tab = open_with(ann_and_bo())
  var sent = ann_and_bo()
  sent.rename_household(1, "Bo & Kim")
  tab.visit("/#plan={write_link(sent)}")
  expect tab.texts(css("dialog li")) == ["Bo & Kim 6 nights painted, and not in your plan Add"]
  expect tab.has_text(css("dialog"), "The link doesn't have Bo.")
}

type Edit = nothing | paint | erase | shortest | longest | add | remove | reorder | rename

fn edited(take plan: Plan, change: Edit) -> Plan {
  match change {
    :nothing => {}
    :paint => plan.paint(0, [days(8, 1, 3)], :welcome)
    :erase => plan.households[0].wishes.fill(:blank)
    :shortest => plan.set_shortest(3)
    :longest => plan.set_longest(2)
    :add => plan.add_household("Cy")
    :remove => plan.remove_household(1)
    :reorder => plan.households.reverse()
    :rename => plan.rename_household(0, "Ann & Kim")
  }

  plan
}

test "whoever takes all that a link offers has the sender's plan, or is told that they haven't" {
  set_time_limit(120s)
  sent = edited(ann_and_bo(), each(Edit.all))
  tab = open_with(edited(ann_and_bo(), each(Edit.all)))
  tab.visit("/#plan={write_link(sent)}")
  while tab.count(css("dialog li")) > 0 { tab.click(css("dialog li:first-child button")) }
  here = saved_in(tab)
  expect (tab.count(css("dialog p", showing: "plans still differ")) == 1) == (here != sent)
}

test "a button in a link's dialog adds a household just when it says that it will" {
  tab = open_with(ann_and_bo())
  tab.visit("/#plan={write_link(edited(edited(ann_and_bo(), each(Edit.all)), :paint))}")
  button = css("dialog li:first-child button")
  says_so = tab.texts(button) == ["Add"]
  tab.click(button)
  expect tab.count(css(".household")) == if says_so { 3 } else { 2 }
}

// Ann's stay has been released, she can't come on 12 July, and a stay is agreed for Bo.
fn come_back() -> Plan {
  var plan = Plan { ..one_fortnight(), agreed: [stay_of(1, days(11, 5, 6))] }
  plan.paint(0, [days(7, 12, 12)], :impossible)
  plan
}

test "a link's dialog lists the agreed stays that differ, and taking wishes takes none of them" {
  tab = open_with(ann_has_booked())
  tab.visit("/#plan={write_link(come_back())}")
  expect tab.texts(css(".apart li"))
    == ["Ann, 10–19 Jul: only in your plan", "Bo, 5–6 Nov: only in the link"]
  tab.click("Take the wishes of Ann")
  expect asked_about(tab) == ["Ann, 10–19 Jul"]
  tab.press("escape")
  expect saved_in(tab) == ann_has_booked()
  for label in ["Take the wishes of Ann", "Release and go on"] { tab.click(label) }
  expect saved_in(tab) == Plan { ..come_back(), agreed: [] }
  expect tab.texts(css(".apart li")) == ["Bo, 5–6 Nov: only in the link"]
}

test "replacing the whole plan takes just the link's agreed stays" {
  tab = open_with(ann_has_booked())
  tab.visit("/#plan={write_link(come_back())}")
  tab.click("Replace my whole plan")
  expect saved_in(tab) == come_back() and tab.count(css("dialog")) == 0
}

test "a link whose agreed stay breaks a rule is refused as damaged" {
  tab = open_with(one_fortnight())
  sent = (codec.from_base64(write_link(ann_has_booked())) else []).utf8_lossy()
  booked = "[0,{night_at(7, 10)},{night_at(7, 20)}]"
  too_long = "[0,{night_at(7, 10)},{night_at(7, 21)}]"
  tab.visit("/#plan={codec.base64_url(sent.replace(booked, too_long))}")
  expect tab.is_visible("That link is damaged or cut short. Ask for it again.")
  expect saved_in(tab) == one_fortnight()
}

test "a link asks before it replaces an example in which a stay has been agreed" {
  tab = open_tab("/")
  for label in ["Calendar", "Agree Astrid & Jon, 5–14 Jul"] { tab.click(label) }
  tab.visit("/#plan={write_link(ann_and_bo())}")
  expect tab.texts(css(".apart li")) == ["Astrid & Jon, 5–14 Jul: only in your plan"]
}

test "taking a cousin's wishes leaves our closed nights, and replacing the plan takes the link's" {
  var sent = one_fortnight()
  sent.paint(1, [days(7, 12, 12)], :impossible)
  tab = open_with(partly_closed())
  tab.visit("/#plan={write_link(sent)}")
  expect tab.has_text(css("dialog"), "The closed nights differ.")
  expect tab.texts(css(".apart li"))
    == ["Closed in your plan: 10–13 Jul", "Closed in the link: none"]
  if each(true, false) {
    tab.click("Take the wishes of Bo")
    expect saved_in(tab) == Plan { ..sent, closed: [days(7, 10, 13)] }
    for label in ["Done", "Calendar", "Reopen 10–13 Jul", "Paint for Bo"] { tab.click(label) }
    expect tab.name_of(in_wishes(7, 12)) == "Monday 12 July: Impossible"
  } else {
    tab.click("Replace my whole plan")
    expect saved_in(tab) == sent
  }
}

test "a link's dialog speaks of closed nights just when they differ" {
  (year, closed, differs) = each(
    (2027, days(7, 10, 13), false),
    (2027, days(7, 10, 14), true),
    (2029, days(7, 10, 13), true),
  )
  tab = open_with(partly_closed())
  sent = Plan { ..Plan("Seaview", Year(year), ["Cy"]), closed: [closed] }
  tab.visit("/#plan={write_link(sent)}")
  expect tab.has_text(css("dialog"), "The closed nights differ.") == differs
  tab.click("Replace my whole plan")
  expect saved_in(tab) == sent
}

// The page made this before it swapped stays, once Bo's 10 to 12 July was agreed as it was shown.
const link_from_before_swaps = [
  "eyJjYWJpbiI6IlRoZSBIdXQiLCJ5ZWFyIjoyMDI3LCJsZW5ndGhzIjp7InNob3J0ZXN0IjozLCJsb25nZXN0IjoxMH0s",
  "ImhvdXNlaG9sZHMiOlt7ImNvbG9yIjoibGFrZSIsIm5hbWUiOiJBbm4iLCJ3aXNoZXMiOiJBQUFBQUFBQUFBQUFBQUFB",
  "QUFBQUFBQUFBQUFBQUFBQUFBQUFBQUFBQUFBQUFBQUFBQUFBQUFBQUFBQUFBQUFBb0FvQUFBQUFBQUFBQUFBQUFBQUFB",
  "QUFBQUFBQUFBQUFBQUFBQUFBQUFBQUFBQUFBQUFBQUFBQUFBQUE9In0seyJjb2xvciI6InBpbmUiLCJuYW1lIjoiQm8i",
  "LCJ3aXNoZXMiOiJBQUFBQUFBQUFBQUFBQUFBQUFBQUFBQUFBQUFBQUFBQUFBQUFBQUFBQUFBQUFBQUFBQUFBQUFBQUFB",
  "QUFBQUNBcWdJQUFBQUFBQUFBQUFBQUFBQUFBQUFBQUFBQUFBQUFBQUFBQUFBQUFBQUFBQUFBQUFBQUFBQUFBQUE9In0s",
  "eyJjb2xvciI6ImNsYXkiLCJuYW1lIjoiQ3kiLCJ3aXNoZXMiOiJBQUFBQUFBQUFBQUFBQUFBQUFBQUFBQUFBQUFBQUFB",
  "QUFBQUFBQUFBQUFBQUFBQUFBQUFBQUFBQUFBQUFBQUNBQ2dBQUFBQUFBQUFBQUFBQUFBQUFBQUFBQUFBQUFBQUFBQUFB",
  "QUFBQUFBQUFBQUFBQUFBQUFBQUFBQUE9In1dLCJhZ3JlZWQiOltbMSwxOTAsMTkzXV0sImRpdmlkZWRfYXJvdW5kIjpb",
  "XSwiY2xvc2VkIjpbXX0",
]

test "a stay that was agreed before the page made swaps isn't swapped, in a link or as saved" {
  bos = stay_of(1, days(7, 10, 12))
  sent = Plan { ..three_in_july(), agreed: [bos], divided_around: some([]) }
  tab = if each(true, false) {
    open_tab("/#plan={link_from_before_swaps.join("")}")
  } else {
    open_with(sent)
  }

  tab.click("Calendar")
  expect saved_in(tab) == sent
  expect listed_dates(tab)
    == ["Fri 16 Jul → Mon 19 Jul", "Sat 10 Jul → Tue 13 Jul", "Tue 13 Jul → Fri 16 Jul"]
  expect tab.texts(css(".stay-lists .agreed > span")) == ["Sat 10 Jul → Tue 13 Jul"]

  // Agreeing another as it's shown still moves none.
  tab.click("Agree Ann, 16–18 Jul")
  tab.reload()
  tab.click("Envy")
  expect tab.texts(css(".worth.own b")) == ["500", "333", "333"]
}
