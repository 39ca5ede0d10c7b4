import json
import random
import ../families { ann_has_booked, anns_booking, days, one_fortnight, stay_of }
import ./dates { Span }
import ./envy { valuations }
import ./links { read_link, write_link }
import ./sketches {
  calendar_of, drawn_crowd, own_points, how_many_come, most_who_could_come, sketch_of,
}
import ./wishes { Wish }

fn agree_now(edit plan: Plan, stay: Stay) {
  shown = calendar_of(plan)
  agree(edit plan, stay, shown)
}

test "an agreed stay counts in points and envy, and releasing it brings back the first plan" {
  var plan = one_fortnight()
  expect own_points(calendar_of(plan)) == [500, 500]
  agree_now(edit plan, anns_booking)
  expect calendar_of(plan).stays == [anns_booking, stay_of(1, days(7, 20, 23))]
  expect valuations(calendar_of(plan)).map(it => (it.own, it.envied)) == [(714, []), (286, [0])]
  release(edit plan, [anns_booking])
  expect plan == one_fortnight()
}

test "the household that has Easter agreed leaves the summer to the other" {
  var plan = Plan("The Hut", 2027, ["Ann", "Bo"])
  for it in 0..2 {
    plan.paint(it, [days(3, 25, 28), days(7, 10, 13)], :longed_for)
  }

  agree_now(edit plan, stay_of(0, days(3, 25, 28)))
  expect calendar_of(plan).stays_of(1) == [stay_of(1, days(7, 10, 13))]
  expect valuations(calendar_of(plan)).all(seen => seen.own == 500 and seen.envied == [])
}

test "a stay that breaks a rule is refused with its reason, and changes nothing" {
  var plan = ann_has_booked()
  plan.paint(1, [days(8, 1, 1)], :impossible)
  plan.close(days(10, 5, 5))
  (before, august) = (copy plan, days(8, 1, 1).from)
  (stay, reason) = each(
    (stay_of(1, days(7, 19, 21)), Objection.shares_a_night(anns_booking)),
    (stay_of(0, days(7, 20, 21)), Objection.back_to_back(anns_booking)),
    (stay_of(0, days(7, 8, 9)), Objection.back_to_back(anns_booking)),
    (stay_of(1, days(7, 20, 20)), Objection.too_short),
    (stay_of(1, days(9, 1, 11)), Objection.too_long),
    (stay_of(1, Span.between(august - 1, august)), Objection.impossible_night(august)),
    (stay_of(1, days(10, 4, 5)), Objection.closed_night(days(10, 5, 5).from)),
    (stay_of(1, Span.between(364, 365)), Objection.bad_dates(:outside_the_year)),
    (stay_of(1, Span.between(-1, 0)), Objection.bad_dates(:outside_the_year)),
    (Stay { household: 1, from: 5, to: 5 }, Objection.bad_dates(:backward)),
    (anns_booking, Objection.already_agreed),
  )
  expect objection_to(stay, plan) == reason
  expect agree_now(edit plan, stay) fails _
  expect plan == before
}

test "nights that nobody painted can be agreed, and are worth nothing" {
  var plan = ann_has_booked()
  agree_now(edit plan, stay_of(1, days(12, 30, 31)))
  expect calendar_of(plan).stays.has(stay_of(1, days(12, 30, 31)))
    and own_points(calendar_of(plan)) == [714, 286]
}

// The wishes of a crowded holiday, at the start of a year.
fn crowded_plan(seed: Int) -> Plan {
  crowd = drawn_crowd(seed)
  var plan = Plan("Hut", 2027, ["1", "2", "3", "4", "5", "6", "7", "8"][..crowd.wishes.size])
  plan.lengths = crowd.lengths
  for at, painted in crowd.wishes {
    plan.households[at].wishes[..painted.size].copy_from(painted)
  }

  plan
}

test "whatever a family does, agreed stays stay put, and agreeing one as shown moves nothing" {
  set_time_limit(120s)
  seed = each(0..60)
  var rng = random.new(seed), plan = crowded_plan(seed), shown = calendar_of(plan)
  for _ in 0..15 {
    (household, from) = (rng.below(plan.households.size), rng.below(25))
    stay = Stay { household, from, to: from + rng.between(1, 6) }
    before = copy shown
    var is_as_shown = false
    match rng.below(12) {
      0..=3 => if shown.stays.get(rng.below(shown.stays.size + 1)) is some(one) {
        is_as_shown = true
        agree(edit plan, one, shown) catch :already_agreed {}
      }
      4 | 5 => agree(edit plan, stay, shown) catch _ {}
      6 => if plan.agreed.get(rng.below(3)) is some(one) { release(edit plan, [one]) }
      7 => plan.paint(household, [Span { from, to: stay.to }], Wish.all[rng.below(4)])
      8 => if plan.households.size > 2 { plan.remove_household(household) }
      9 => plan.close(Span { from, to: stay.to })
      10 => if plan.closed.get(rng.below(2)) is some(run) { plan.reopen(run) }
      else => {
        is_as_shown = true
        agree_all(edit plan, shown)
      }
    }

    expect read_link(write_link(plan)) == plan and json.decode<Plan>(json.encode(plan)) == plan
    shown = calendar_of(plan)
    expect is_for(shown, plan)
    for run in plan.closed {
      for night in run.from..run.to { expect shown.stay_on(night) is none }
    }

    expect not is_as_shown or sketch_of(shown) == sketch_of(before)
    expect how_many_come(shown) == most_who_could_come(plan.terms())
  }

  release(edit plan, copy plan.agreed)
  expect plan == Plan { ..plan, agreed: [], divided_around: none }
}
