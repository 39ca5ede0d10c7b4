import ../families { ann_has_booked, anns_booking, days, one_fortnight, stay_of, until_may }
import ./agreed { agree, release }
import ./example { example_plan }
import ./links { read_link, write_link }
import ./sketches { calendar_of }

test "going down the example's calendar and agreeing each stay moves none, even in a link" {
  set_time_limit(120s)
  var plan = example_plan(2027)
  shown = calendar_of(plan)
  expect shown.stays.size == 63
  for stay in shown.stays.sorted_by(it => it.from) {
    agree(edit plan, stay, shown)
    expect first_terms(plan) == shown.terms and read_link(write_link(plan)) == plan
  }

  expect plan.agreed.size == 63 and calendar_of(plan).stays == shown.stays
}

test "renaming, adding a household or repainting alike moves no stay once one is agreed as shown" {
  var plan = example_plan(2027)
  shown = calendar_of(plan)
  agree(edit plan, stay_of(0, days(7, 5, 14)), shown)
  plan.rename_household(0, "Astrid")
  plan.add_household("Newcomers")
  plan.paint(0, [days(7, 5, 14)], :longed_for)
  plan.set_longest(10)
  expect calendar_of(plan).stays == shown.stays
  plan.remove_household(4)
  expect calendar_of(plan).stays == shown.stays
}

test "painting a closed night, or closing it again, moves no stay once one is agreed as shown" {
  var plan = example_plan(2027)
  plan.close(until_may())
  shown = calendar_of(plan)
  agree(edit plan, shown.stays_of(0)[2], shown)
  plan.paint(1, [days(3, 1, 31)], :longed_for)
  plan.close(days(4, 1, 30))
  expect first_terms(plan) == shown.terms and calendar_of(plan).stays == shown.stays
}

test "an agreed stay is on the calendar, even if a link wrongly says that the search will find it" {
  plan = Plan { ..ann_has_booked(), divided_around: some([]) }
  expect calendar_of(plan).stays == calendar_of(ann_has_booked()).stays
}

test "a release keeps what the year was divided around only for another stay that's agreed as shown" {
  (bos, november) = (stay_of(1, days(7, 20, 23)), stay_of(1, days(11, 5, 6)))
  var plan = Plan { ..one_fortnight(), agreed: [anns_booking, bos, november] }
  plan.divided_around = some([november])
  (released, is_kept) =
    each<(List<Stay>, Bool)>(([bos], true), ([november], false), ([anns_booking, bos], false))
  release(edit plan, released)
  expect plan.divided_around == if is_kept { some([november]) } else { none }
}
