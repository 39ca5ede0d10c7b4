import test_tabs { BrowserTab, css }
import ../browsing { days_longed_for, in_wishes, open_with, save_elsewhere, saved_in }
import ../families { ann_and_bo, ann_has_booked, days, partly_closed }

with test_tabs

fn open_blank() -> BrowserTab { open_with(Plan("The Hut", 2027, ["Ann", "Bo"])) }

fn begin_stroke(tab: BrowserTab, from: Str, to: Str) {
  tab.hover(from)
  tab.pointer_down()
  tab.point_at(to, 10.0, 10.0)
}

test "a drag paints every night between its ends, even backward and across months" {
  tab = open_blank()
  begin_stroke(tab, in_wishes(2, 2), in_wishes(1, 21))
  tab.point_at(in_wishes(1, 30), 10.0, 10.0)
  tab.pointer_up()
  tab.reload()
  expect days_longed_for(tab) == ["30", "31", "1", "2"]
}

test "a click paints only its own night, even if the mouse slips over any edge of it" {
  tab = open_blank()
  night = in_wishes(1, 13)
  box = tab.bounding_box(night)
  (across, down) = each((-1.0, 0.0), (1.0, 0.0), (0.0, -1.0), (0.0, 1.0))
  (x, y) = (box.width / 2.0, box.height / 2.0)
  tab.point_at(night, x + across * (x - 1.5), y + down * (y - 1.5))
  tab.pointer_down()
  tab.point_at(night, x + across * (x + 1.0), y + down * (y + 1.0))
  tab.pointer_up()
  expect days_longed_for(tab) == ["13"]
}

test "a drag that's let go outside the calendar ends there" {
  tab = open_blank()
  begin_stroke(tab, in_wishes(1, 4), in_wishes(1, 5))
  tab.point_at(css("h1"), 5.0, 5.0)
  tab.pointer_up()
  tab.hover(in_wishes(1, 21))
  expect days_longed_for(tab) == ["4", "5"]
}

test "a stroke is dropped at Escape, or if another tab changes the plan" {
  tab = open_blank()
  begin_stroke(tab, in_wishes(1, 4), in_wishes(1, 5))
  expect days_longed_for(tab) == ["4", "5"]
  if each(true, false) {
    tab.press("escape")
  } else {
    save_elsewhere(tab, Plan("Other", 2027, ["Cy"]))
  }

  tab.pointer_up()
  expect days_longed_for(tab).is_empty()
}

test "a finger paints with a tap or a sideways drag, and scrolls without painting" {
  tab = open_blank()
  tab.tap(in_wishes(1, 1))
  for (from, to) in [(in_wishes(1, 4), in_wishes(1, 6)), (in_wishes(1, 31), in_wishes(1, 10))] {
    tab.finger_down(from, 10.0, 10.0)
    tab.finger_move(to, 10.0, 10.0)
    tab.finger_up()
  }

  expect days_longed_for(tab) == ["1", "4", "5", "6"]
}

type Touch = tap | sideways | upward | interrupted | two_fingers

test "of all that fingers do, only a tap or a sideways drag paints, even if the finger slips" {
  set_time_limit(120s)
  (touch, slip) = (each(Touch.all), each(0.0, 6.0))
  tab = open_blank()

  // The finger comes down at the very edge of 12 January, so a slip takes it to the 11th.
  night = in_wishes(1, 12)
  tab.finger_down(night, 3.0, 10.0)
  tab.finger_move(night, 3.0 - slip, 10.0)
  match touch {
    :tap => {}
    :sideways => tab.finger_move(in_wishes(1, 14), 10.0, 10.0)
    :upward => tab.finger_move(night, 3.0, -60.0)
    :interrupted => tab.cancel_touch()
    :two_fingers => {
      tab.finger_down(in_wishes(1, 23), 10.0, 10.0, finger: 2)
      tab.finger_up(finger: 2)
    }
  }

  if touch != :interrupted { tab.finger_up() }
  expect days_longed_for(tab).join(" ") == match touch {
    :tap => "12"
    :sideways => "12 13 14"
    else => ""
  }

  expect tab.is_disabled("Undo") == days_longed_for(tab).is_empty()
}

test "the arrows move, Enter paints, and Shift paints along the way" {
  tab = open_blank()
  tab.focus("Friday 1 January: Don't mind")
  for pressed in ["up", "enter", "down", "shift+right", "shift+right"] { tab.press(pressed) }
  expect days_longed_for(tab) == ["1", "8", "9", "10"]
  expect tab.is_focused("Sunday 10 January: Longed for")
}

fn click_with_shift(tab: BrowserTab, night: Str) {
  tab.key_down("shift")
  tab.click(night)
  tab.key_up("shift")
}

test "a click with Shift paints from the last night chosen, even after a look at Calendar" {
  var plan = Plan("The Hut", 2027, ["Ann", "Bo"])
  plan.paint(0, [days(2, 1, 28)], :impossible)
  tab = open_with(plan)
  for target in [in_wishes(7, 10), "Calendar", "Wishes"] { tab.click(target) }
  click_with_shift(tab, in_wishes(7, 20))
  plan.paint(0, [days(7, 10, 20)], :longed_for)
  expect saved_in(tab) == plan

  tab.reload()
  click_with_shift(tab, in_wishes(8, 5))
  plan.paint(0, [days(8, 5, 5)], :longed_for)
  expect saved_in(tab) == plan
}

type Choosing = nothing | click | tap | drag | enter | arrow
type Detour = no_detour | other_tabs | other_household | undo | reload | next_year

test "however a night was chosen and whatever came between, Shift paints from no other" {
  set_time_limit(120s)
  (choosing, detour) = (each(Choosing.all), each(Detour.all))
  tab = open_blank()

  // The night is chosen with the eraser, so that all that's longed for comes from the last click.
  tab.click("Don't mind")
  match choosing {
    :nothing => {}
    :click => tab.click(in_wishes(1, 12))
    :tap => tab.tap(in_wishes(1, 12))
    :drag => {
      begin_stroke(tab, in_wishes(1, 5), in_wishes(1, 12))
      tab.pointer_up()
    }
    :enter => tab.press_in(in_wishes(1, 12), "enter")
    :arrow => tab.press_in(in_wishes(1, 5), "down")
  }

  tab.click("Longed for")
  match detour {
    :no_detour => {}
    :other_tabs => for label in ["Calendar", "Envy", "Trades", "Wishes"] { tab.click(label) }
    :other_household => tab.click("Paint for Bo")
    :undo => for label in ["Easter", "Undo"] { tab.click(label) }
    :reload => tab.reload()
    :next_year => for label in ["New plan", "Start painting"] { tab.click(label) }
  }

  click_with_shift(tab, in_wishes(1, 14))
  is_remembered = choosing != :nothing and detour is not :reload | :next_year
  expect days_longed_for(tab).join(" ") == if is_remembered { "12 13 14" } else { "14" }
}

test "the nights that are yours are marked, and so are those that someone else longs for" {
  tab = open_with(ann_and_bo())
  tab.click("Christmas")
  expect tab.texts(css(".night.yours")) == ["29", "30", "1", "2", "23", "24", "25", "26"]
  expect tab.texts(css(".night.wanted")) == ["26", "27"]
}

test "everyone who paints sees which nights are agreed, and for whom" {
  tab = open_with(ann_has_booked())
  tab.click(each("Paint for Ann", "Paint for Bo"))
  expect tab.texts(css(".night:has(.agreed.color-lake)")).join(" ")
    == "10 11 12 13 14 15 16 17 18 19"
  expect tab.name_of(in_wishes(7, 19)) == "Monday 19 July: Longed for, agreed for Ann"
  expect tab.name_of(in_wishes(7, 20)) == "Tuesday 20 July: Longed for"
  expect tab.has_text(css(".legend"), "Agreed")
}

test "closed nights are crossed out, and can still be painted, which counts after reopening" {
  tab = open_with(partly_closed())
  expect tab.texts(css(".night:has(.closed)")) == ["10", "11", "12", "13"]
  expect tab.name_of(in_wishes(7, 13)) == "Tuesday 13 July: Longed for, closed"
  expect tab.name_of(in_wishes(7, 14)) == "Wednesday 14 July: Longed for"
  expect tab.has_text(css(".legend"), "Closed")

  for target in ["Impossible", in_wishes(7, 12)] { tab.click(target) }
  expect tab.name_of(in_wishes(7, 12)) == "Monday 12 July: Impossible, closed"
  expect saved_in(tab).closed == [days(7, 10, 13)]
  for label in ["Calendar", "Reopen 10–13 Jul", "Wishes"] { tab.click(label) }
  expect tab.name_of(in_wishes(7, 12)) == "Monday 12 July: Impossible"
  expect tab.count(css(".closed, .closed-key")) == 0
}

fn is_focus_covered(tab: BrowserTab) -> Bool {
  tab.bounding_box(css(":focus")).overlaps(tab.bounding_box(css(".brushes")))
}

test "the night that the arrows move to isn't hidden under the brushes" {
  set_time_limit(120s)
  tab = open_blank()
  tab.resize(1000, 600)
  tab.focus(in_wishes(12, 27))
  for _ in 0..51 {
    tab.press("up")
    expect not is_focus_covered(tab)
  }
}

test "nothing that the keyboard reaches below the brushes is hidden, in any size of window" {
  set_time_limit(120s)
  tab = open_blank()
  tab.resize(each(390, 700, 1280), each(450, 800))
  tab.focus(in_wishes(12, 27))

  // Going back by Tab passes the twelve months and the six stencils.
  (pressed, times) = each(("shift+tab", 18), ("up", 51))
  for _ in 0..times {
    tab.press(pressed)
    expect not is_focus_covered(tab)
  }
}

test "a right click paints nothing, and each click with Shift paints on from the one before" {
  var plan = Plan("The Hut", 2027, ["Ann"])
  plan.paint(0, [days(7, 15, 15)], :impossible)
  tab = open_with(plan)
  tab.right_click(in_wishes(7, 3))
  expect saved_in(tab) == plan and tab.is_disabled("Undo")

  // Unlike painting a month at once, this doesn't spare an impossible night.
  tab.click(in_wishes(7, 20))
  click_with_shift(tab, in_wishes(7, 10))
  plan.paint(0, [days(7, 10, 20)], :longed_for)
  expect saved_in(tab) == plan

  tab.click("Welcome")
  click_with_shift(tab, in_wishes(7, 8))
  plan.paint(0, [days(7, 8, 10)], :welcome)
  expect saved_in(tab) == plan
}
