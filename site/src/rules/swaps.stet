// Two households swapping one whole stay each, so that one gains and the other loses nothing.
import ./division { Division, Stay }
import ./envy { share_weight }

// `after` is a Division too, so it keeps every rule, and has all the agreed stays.
spec fn is_swapped(after: Division, before: Division, a: Stay, b: Stay) -> Bool {
  after.terms == before.terms
    and is_permutation(
      after.stays + [a, b],
      before.stays + [Stay { ..b, household: a.household }, Stay { ..a, household: b.household }],
    )
}

spec fn gain(after: Division, before: Division, household: Int) -> Int {
  share_weight(after, household, household) - share_weight(before, household, household)
}

pub spec fn has_no_swap_left(made: Division) -> Bool {
  every after: Division {
    every a in made.stays {
      every b in made.stays {
        if is_swapped(after, made, a, b) {
          gain(after, made, a.household) <= 0 or gain(after, made, b.household) < 0
        }
      }
    }
  }
}
