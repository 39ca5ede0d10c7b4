import ../families { days, stay_of, three_in_july }
import ./envy { valuations }
import ./plans { Plan }
import ./sketches { drawn_crowd, own_points, settled, with_drawn_stays }
import ./trading { Trading }

test "two households that would both rather have the other's stay swap them" {
  made = settled(three_in_july().terms()).made
  expect made.stays.sorted_by(it => it.from)
    == [stay_of(2, days(7, 10, 12)), stay_of(1, days(7, 13, 15)), stay_of(0, days(7, 16, 18))]
  expect valuations(made).map(it => (it.own, it.envied)) == [(500, []), (500, []), (667, [])]
}

test "two households swap stays if one gains by it, and the other loses nothing" {
  var plan = Plan("The Hut", 2027, ["Ann", "Bo"])
  plan.paint(0, [days(7, 10, 11)], :longed_for)
  plan.paint(1, [days(7, 10, 10)], :longed_for)
  plan.paint(1, [days(7, 11, 12)], :welcome)
  made = settled(plan.terms()).made
  expect made.stays.sorted_by(it => it.from)
    == [stay_of(1, days(7, 9, 10)), stay_of(0, days(7, 11, 12))]
  expect own_points(made) == [500, 714]
}

test "a swap exchanges two whole stays that aren't agreed, helps one household and costs nobody" {
  var swaps_seen = 0
  for seed in 0..600 {
    terms = with_drawn_stays(drawn_crowd(seed), seed + 1000, seed % 2)
    var search = Trading(terms), before = copy search.made
    while search.step() {
      if is_swap(search.steps[search.steps.size - 1].moves) {
        swaps_seen += 1
        gone = before.stays.filter(stay => not search.made.stays.has(stay))
        expect gone.size == 2 and search.made.stays.size == before.stays.size
        for at, stay in gone {
          expect search.made.stays.has(Stay { ..stay, household: gone[1 - at].household })
          expect not terms.agreed.has(stay)
        }

        (had, has) = (lots(before), lots(search.made))
        expect has != had and every_lot_is_kept(has, had)
      }

      before = search.made
    }
  }

  expect swaps_seen >= 10
}

fn every_lot_is_kept(after: [Int], before: [Int]) -> Bool {
  List.filled_by(after.size, it => after[it] - before[it]).all(gain => gain >= 0)
}
