// The one door through which a trade changes a division. The search in trading.stet only proposes.
import ./division { Division, Stay }
import ./envy { share_weight }
import ./wishes { scale, total_weight }

// A lot is the part of its own wishes that a household has got. It's counted more finely than
// points are, so that two different fractions of a year's wishes never round to the same lot.
pub const full_lot = 10_000_000

// A household that wants nothing has all that it wants, so it's never the worst off.
pub fn lot_from(weight: Int, total: Int) -> Int {
  if total == 0 { full_lot } else { scale(weight, total, full_lot) }
}

pub fn lots(made: Division) -> List<Int> {
  List.filled_by(
    made.terms.wishes.size,
    household => lot_from(
      share_weight(made, household, household),
      total_weight(made.terms.wishes[household]),
    ),
  )
}

// The worst lot decides. If that's the same then the second worst does, and so on.
pub fn is_fairer(after: [Int], before: [Int]) -> Bool {
  require after.size == before.size
  claim if result {
    every lot in after {
      any earlier in before { lot >= earlier }
    }
  }

  (ranked_after, ranked_before) = (after.sorted(), before.sorted())
  prove if ranked_after > ranked_before {
    ranked_after[0] >= ranked_before[0] and before.has(ranked_before[0])
  }

  ranked_after > ranked_before
}

// A household takes a stay. The stays in its way are `gone`, and what's left of them is `kept`.
pub data Move { taken: Stay, gone: List<Stay>, kept: List<Stay> }

// A pick takes nothing from anyone else.
pub fn Move.is_pick(self) -> Bool { @gone.all(stay => stay.household == @taken.household) }

// The division after all of the moves, or none if that would break a rule or be no fairer.
pub fn traded(before: Division, moves: [Move]) -> Division? {
  claim if result is some(after) { after.terms == before.terms }
  claim if result is some(after) { is_fairer(lots(after), lots(before)) }

  // No trade leaves anyone with less than the worst-off household had before it.
  claim if result is some(after) {
    every lot in lots(after) {
      any earlier in lots(before) { lot >= earlier }
    }
  }

  var after = copy before
  for move in moves {
    for stay in move.gone {
      if not after.remove(stay) { return none }
    }
  }

  for move in moves {
    for stay in move.kept + [move.taken] {
      if not after.add(stay) { return none }
    }
  }

  if is_fairer(lots(after), lots(before)) { after } else { none }
}
