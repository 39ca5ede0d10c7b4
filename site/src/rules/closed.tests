import json
import ../families {
  ann_has_booked, days, march_and_july, one_fortnight, partly_closed, stay_of, until_may,
}
import ./dates { BadDates }
import ./division { Lengths }
import ./envy { valuations }
import ./plans { Plan }
import ./sketches { calendar_of, drawn_year }

// Each household's own points, and what's left free is worth to it.
fn own_and_free_points(plan: Plan) -> List<(Int, Int)> {
  valuations(calendar_of(plan)).map(seen => (seen.own, seen.free))
}

test "closed nights go to nobody, and reopening them brings back the first plan" {
  var plan = one_fortnight()
  plan.close(days(7, 10, 13))
  stays = calendar_of(plan).stays
  expect stays.sum(it => it.nights()) == 10 and stays.all(it => it.from >= days(7, 14, 14).from)
  expect own_and_free_points(plan) == [(500, 0), (500, 0)] and plan == partly_closed()
  plan.reopen(days(7, 10, 13))
  expect plan == one_fortnight()
}

test "a household's points are spread over the open nights that it wants" {
  var plan = march_and_july()
  plan.paint(0, [days(7, 10, 13)], :longed_for)
  expect own_and_free_points(plan) == [(625, 0), (750, 0)]
  plan.close(until_may())
  expect calendar_of(plan).stays.map(it => it.nights()) == [2, 2]
  expect own_and_free_points(plan) == [(500, 0), (500, 0)]
}

test "a stay may be filled out beside a closed night, but never with one" {
  var plan = Plan("The Hut", 2027, ["Ann"])
  plan.paint(0, [days(7, 10, 12)], :longed_for)
  plan.close(days(7, 11, 11))
  expect calendar_of(plan).stays_of(0) == [stay_of(0, days(7, 9, 10)), stay_of(0, days(7, 12, 13))]
  expect own_and_free_points(plan) == [(1000, 0)]
  for day in [9, 13] { plan.close(days(7, day, day)) }
  expect calendar_of(plan).stays == [] and own_and_free_points(plan) == [(0, 1000)]
}

test "closing dates that are backward or outside the year is refused, and changes nothing" {
  var plan = partly_closed()
  (nights, reason) = each(
    (Span { from: 5, to: 5 }, BadDates.backward),
    (Span { from: 9, to: 5 }, BadDates.backward),
    (Span.between(-1, 0), BadDates.outside_the_year),
    (Span.between(364, 365), BadDates.outside_the_year),
  )
  var refusal: BadDates? = none
  plan.close(nights) catch e { refusal = e }
  expect refusal == reason and plan == partly_closed()
}

type Night = Int where 0 <= it < 24
type Length = Int where 1 <= it <= 5

// The model has a character for each night, and "#" is a closed one.
test "the closed runs are those of a model that closes one night at a time" (
  changes: List<(Night, Length, Bool)>,
) {
  var plan = Plan("The Hut", 2027, ["Ann"]), model = List.filled(28, u8('.'))
  for (from, length, is_reopening) in changes {
    if is_reopening and plan.closed.first_where(it => it.covers(from)) is some(run) {
      plan.reopen(run)
      model[run.from..run.to].fill('.')
    } else {
      plan.close(Span { from, to: from + length })
      model[from..from + length].fill('#')
    }

    var runs = List<Span>(), at = 0
    for part in model.split('.') {
      if not part.is_empty() { runs.push(Span { from: at, to: at + part.size }) }
      at += part.size + 1
    }

    expect plan.closed == runs
  }
}

test "closing nights gives the calendar that everyone's marking them impossible did" {
  (seed, lengths) = (each(0..6), Lengths { shortest: 3, longest: 10 })
  var plan = Plan("The Hut", 2028, ["Ann", "Bo", "Cy"])
  plan.lengths = lengths
  for at, painted in drawn_year(seed, 3, 20, lengths).wishes { plan.set_wishes(at, painted) }
  runs = [Span.between(0, 20 * seed), Span.between(200, 200 + seed), Span.between(365, 365)]
  var by_hand = copy plan
  for household in 0..3 { by_hand.paint(household, runs, :impossible) }
  for run in runs { plan.close(run) }
  expect calendar_of(plan).stays == calendar_of(by_hand).stays
    and own_and_free_points(plan) == own_and_free_points(by_hand)
}

test "closing releases an agreed stay only if one of its own nights is closed" {
  (day, is_kept) = each((9, true), (10, false), (19, false), (20, true))
  var plan = ann_has_booked()
  plan.close(days(7, day, day))
  expect plan.agreed == if is_kept { ann_has_booked().agreed } else { [] }
  expect plan.households == ann_has_booked().households
}

test "closed nights are saved, and a plan that was saved before there were any has none" {
  expect json.decode<Plan>(json.encode(partly_closed())) == partly_closed()
  older = json.encode(ann_has_booked()).replace(`,"closed":[]`, "")
  expect not older.contains("closed") and json.decode<Plan>(older) == ann_has_booked()
}
