// How each household values every share, and whose it would rather have.
import ./division { Division, Stay, Terms }
import ./wishes { points, total_weight }

// What a stay weighs by the wishes of `viewer`, whoever has it.
pub fn stay_weight(terms: Terms, viewer: Int, stay: Stay) -> Int {
  total_weight(terms.wishes[viewer][stay.from..stay.to])
}

// What all of `holder`'s stays weigh by the wishes of `viewer`.
pub fn share_weight(made: Division, viewer: Int, holder: Int) -> Int {
  made.stays.sum(stay => if stay.household == holder {
    stay_weight(made.terms, viewer, stay)
  } else {
    0
  })
}

// One household's view of a division, in its own points. `shares` has a number for each household,
// and `free` is for the nights that nobody got.
pub data Valuation { own: Int, shares: List<Int>, free: Int, envied: List<Int> }

pub fn valuation(made: Division, viewer: Int) -> Valuation {
  require 0 <= viewer < made.terms.wishes.size
  claim result.shares.size == made.terms.wishes.size and result.own == result.shares[viewer]
  claim every holder, shown in result.shares {
    shown == points(made.terms.wishes[viewer], share_weight(made, viewer, holder))
  }

  // No envy is hidden, even if rounding makes the two shares look equal, and none is made up.
  claim every holder in 0..made.terms.wishes.size {
    result.envied.has(holder)
      == (share_weight(made, viewer, holder) > share_weight(made, viewer, viewer))
  }

  painted = made.terms.wishes[viewer]
  holders = List.filled_by(made.terms.wishes.size, holder => Int(holder))
  weights = holders.map(holder => share_weight(made, viewer, holder))
  Valuation {
    own: points(painted, weights[viewer]),
    shares: weights.map(weight => points(painted, weight)),
    free: points(painted, total_weight(painted) - weights.sum()),
    envied: holders.filter(holder => weights[holder] > weights[viewer]),
  }
}

pub fn valuations(made: Division) -> List<Valuation> {
  List.filled_by(made.terms.wishes.size, viewer => valuation(made, viewer))
}
