// Two households swapping one whole stay each, so that one gains and the other loses nothing.
import ./division { Division, Stay, Terms }
import ./envy { stay_weight, stays_add_up_by_night, weight_by_night }
import ./fairness { Move, lots }

part proofs/swaps

// The swap that gives most to the worst-off household that can gain by one.
pub fn best_swap(made: Division) -> List<Move>? {
  claim if result is none { has_no_swap_left(made) }

  found = made.stays.flat_map(
    mine => made.stays.filter(it => is_good_swap(made, mine, it)).map(theirs => (mine, theirs))
  )

  proof if found.is_empty() { no_swap_is_missed(made) }
  standing = lots(made)
  (mine, theirs) = try found.min_by(((a, b)) => (standing[a.household], -gain_by(made.terms, a, b)))
  moves_for(mine, theirs)
}

pub fn is_swap(moves: [Move]) -> Bool {
  [mine, theirs] = (moves.first() else return false).gone else return false
  moves == moves_for(mine, theirs)
}

// Both stays go at once, since each may touch the one that takes its place.
fn moves_for(mine: Stay, theirs: Stay) -> List<Move> {
  [
    Move { taken: in_place_of(mine, theirs), gone: [mine, theirs], kept: [] },
    Move { taken: in_place_of(theirs, mine), gone: [], kept: [] },
  ]
}

// The stay that a household has once it has given up `mine` for the nights of `theirs`.
fn in_place_of(mine: Stay, theirs: Stay) -> Stay { Stay { ..theirs, household: mine.household } }

fn gain_by(terms: Terms, mine: Stay, theirs: Stay) -> Int {
  stay_weight(terms, mine.household, theirs) - stay_weight(terms, mine.household, mine)
}

// Whether the household that has `mine` would gain, the other lose nothing, and no rule be broken.
fn is_good_swap(made: Division, mine: Stay, theirs: Stay) -> Bool {
  mine.household != theirs.household
    and gain_by(made.terms, mine, theirs) > 0
    and gain_by(made.terms, theirs, mine) >= 0
    and can_move(made, mine, theirs)
    and can_move(made, theirs, mine)
}

fn can_move(made: Division, mine: Stay, theirs: Stay) -> Bool {
  taken = in_place_of(mine, theirs)
  made.terms.allows(taken)
    and not made.terms.agreed.has(mine)
    and made.stays.all(other => other == mine or other == theirs or not taken.clashes_with(other))
}

// `after` is a Division too, so it keeps every rule, and has all the agreed stays.
spec fn is_swapped(after: Division, before: Division, a: Stay, b: Stay) -> Bool {
  after.terms == before.terms
    and is_permutation(
      after.stays + [a, b],
      before.stays + [Stay { ..b, household: a.household }, Stay { ..a, household: b.household }],
    )
}

spec fn gain(after: Division, before: Division, household: Int) -> Int {
  weight_by_night(after.stays, before.terms.wishes[household], household)
    - weight_by_night(before.stays, before.terms.wishes[household], household)
}

pub spec fn has_no_swap_left(made: Division) -> Bool {
  every after: Division {
    every a in made.stays {
      every b in made.stays {
        if is_swapped(after, made, a, b) {
          gain(after, made, a.household) <= 0 or gain(after, made, b.household) < 0
        }
      }
    }
  }
}
