// The one door through which a trade changes a division. The search in trading.stet only proposes.
import ./division { Division, Stay }
import ./envy { share_weight }
import ./wishes { Wish, scale, total_weight }

part proofs/fairness

// A lot is the part of its own wishes that a household has got. It's counted more finely than
// points are, so that two different fractions of a year's wishes never round to the same lot.
pub const full_lot = 10_000_000

// A household that wants nothing has all that it wants, so it's never the worst off.
pub fn lot_from(weight: Int, total: Int) -> Int {
  if total == 0 { full_lot } else { scale(weight, total, full_lot) }
}

// In a year of up to 366 nights, one household's lot is less than another's just when it has a
// smaller fraction of its wishes. So rounding never makes a tie, and never hides a gain.
pub proof fn lots_compare_as_fractions(mine: [Wish], yours: [Wish], i_have: Int, you_have: Int) {
  spec my_total = total_weight(mine)
  spec your_total = total_weight(yours)

  require mine.size <= 366 and my_total > 0 and 0 <= i_have <= my_total
  require yours.size <= 366 and your_total > 0 and 0 <= you_have <= your_total

  claim (lot_from(i_have, my_total) < lot_from(you_have, your_total))
    == (i_have * your_total < you_have * my_total)

  // The heaviest year is 366 longed-for nights, and the square of that is less than a full lot.
  prove my_total <= 1830 and your_total <= 1830
  spec my_lot = lot_from(i_have, my_total)
  spec your_lot = lot_from(you_have, your_total)
  rounding_keeps_order(i_have, my_total, my_lot, you_have, your_total, your_lot)
}

pub fn lots(made: Division) -> List<Int> {
  claim result.size == made.terms.wishes.size
  claim every household, lot in result {
    lot == lot_from(
      share_weight(made, household, household),
      total_weight(made.terms.wishes[household]),
    )
  }

  // Nobody does better than a household that wants nothing.
  claim every lot in result { 0 <= lot <= full_lot }
  claim every household, painted in made.terms.wishes {
    if total_weight(painted) == 0 { result[household] == full_lot }
  }

  List.filled_by(
    made.terms.wishes.size,
    household => lot_from(
      share_weight(made, household, household),
      total_weight(made.terms.wishes[household]),
    ),
  )
}

// Whoever loses is still no worse off than someone who gains was. Unlike a rule about the worst
// lot, this goes on protecting the others when one household is stuck with nothing.
spec fn gives_way_only_to_the_worse_off(after: [Int], before: [Int]) -> Bool {
  every loser, left in after {
    if left < before[loser] {
      any gainer, had in before { had < after[gainer] and had <= left }
    }
  }
}

// The worst lot decides. If that's the same then the second worst does, and so on.
pub fn is_fairer(after: [Int], before: [Int]) -> Bool {
  require after.size == before.size
  claim if result {
    every lot in after {
      any earlier in before { lot >= earlier }
    }
  }

  claim if result { gives_way_only_to_the_worse_off(after, before) }

  // Lifting the worst lot is always fairer, and handing the same lots round never is.
  claim if any earlier in before {
    every lot in after { lot > earlier }
  } {
    result
  }

  claim if is_permutation(after, before) { not result }

  (ranked_after, ranked_before) = (after.sorted(), before.sorted())
  proof if ranked_after > ranked_before {
    ranking_protects_losers(after, before, ranked_after, ranked_before)
  }

  ranked_after > ranked_before
}

// A household takes a stay. The stays in its way are `gone`, and what's left of them is `kept`.
pub data Move { taken: Stay, gone: List<Stay>, kept: List<Stay> }

// A pick takes nothing from anyone else.
pub fn Move.is_pick(self) -> Bool { @gone.all(stay => stay.household == @taken.household) }

// The stays that were moved to make way, and not just shortened, in the order of the year.
pub fn Move.moved_over(self) -> List<Stay> {
  @kept
    .filter(
      part => not @gone.any(
        whole => whole.household == part.household
          and whole.from <= part.from
          and part.to <= whole.to
      )
    )
    .sorted_by(part => part.from)
}

// The division after one move, or none if that would break a rule. It may be less fair.
pub fn moved(before: Division, move: Move) -> Division? {
  claim if result is some(after) {
    after.terms == before.terms
      and is_permutation(after.stays + move.gone, before.stays + move.kept + [move.taken])
  }

  var after = copy before
  for done, stay in move.gone {
    invariant is_permutation(after.stays + move.gone[..done], before.stays)

    if not after.remove(stay) { return none }
  }

  spec spared = after.stays
  added = move.kept + [move.taken]
  for done, stay in added {
    invariant after.stays == spared + added[..done]

    if not after.add(stay) { return none }
  }

  after
}

// The division after each of the moves in turn, or none if that would break a rule or be no fairer.
pub fn traded(before: Division, moves: [Move]) -> Division? {
  claim if result is some(after) { after.terms == before.terms }
  claim if result is some(after) { is_fairer(lots(after), lots(before)) }

  // No trade leaves anyone with less than the worst-off household had before it.
  claim if result is some(after) {
    every lot in lots(after) {
      any earlier in lots(before) { lot >= earlier }
    }
  }

  claim if result is some(after) { gives_way_only_to_the_worse_off(lots(after), lots(before)) }

  // The stays that the moves name come and go, and nobody loses or gains any other.
  claim if result is some(after) {
    is_permutation(
      after.stays + moves.flat_map(move => move.gone),
      before.stays + moves.flat_map(move => move.kept + [move.taken]),
    )
  }

  var after = copy before
  for at, move in moves {
    invariant after.terms == before.terms
    invariant is_permutation(
      after.stays + moves[..at].flat_map(it => it.gone),
      before.stays + moves[..at].flat_map(it => it.kept + [it.taken]),
    )

    after = try moved(after, move)
  }

  if is_fairer(lots(after), lots(before)) { after } else { none }
}
