// How each household values every share, and whose it would rather have.
import ./division { Division, Stay, Terms }
import ./wishes { Wish, points, total_weight }

part proofs/envy

// What a stay weighs by the wishes of `viewer`, whoever has it.
pub fn stay_weight(terms: Terms, viewer: Int, stay: Stay) -> Int {
  total_weight(terms.wishes[viewer][stay.from..stay.to])
}

// Whether one of these stays has `holder` at the cabin on this night.
spec fn sleeps_there(stays: [Stay], holder: Int, night: Int) -> Bool {
  any stay in stays { stay.household == holder and stay.from <= night < stay.to }
}

spec fn weight_on(stays: [Stay], wishes: [Wish], holder: Int, night: Int) -> Int {
  if sleeps_there(stays, holder, night) { wishes.get(night)?.weight else 0 } else { 0 }
}

// What a share weighs if it's counted from the calendar, one night at a time.
pub spec fn weight_by_night(stays: [Stay], wishes: [Wish], holder: Int) -> Int {
  range_list(0, wishes.size).sum(night => weight_on(stays, wishes, holder, night))
}

spec fn is_free(stays: [Stay], night: Int) -> Bool {
  every stay in stays { not (stay.from <= night < stay.to) }
}

spec fn free_weight(stays: [Stay], wishes: [Wish]) -> Int {
  range_list(0, wishes.size)
    .sum(night => if is_free(stays, night) { wishes[night].weight } else { 0 })
}

// What all of `holder`'s stays weigh by the wishes of `viewer`.
pub fn share_weight(made: Division, viewer: Int, holder: Int) -> Int {
  require 0 <= viewer < made.terms.wishes.size
  claim result == weight_by_night(made.stays, made.terms.wishes[viewer], holder)
  claim 0 <= result <= total_weight(made.terms.wishes[viewer])

  proof stays_add_up_by_night(made.stays, made.terms.wishes[viewer], holder)
  made.stays.sum(stay => if stay.household == holder {
    stay_weight(made.terms, viewer, stay)
  } else {
    0
  })
}

// One household's view of a division, in its own points. `shares` has a number for each household,
// and `free` is for the nights that nobody got.
pub data Valuation { own: Int, shares: List<Int>, free: Int, envied: List<Int> }

pub fn valuation(made: Division, viewer: Int) -> Valuation {
  require 0 <= viewer < made.terms.wishes.size
  claim result.shares.size == made.terms.wishes.size and result.own == result.shares[viewer]
  claim every holder, shown in result.shares {
    shown == points(made.terms.wishes[viewer], share_weight(made, viewer, holder))
  }

  claim result.free
    == points(made.terms.wishes[viewer], free_weight(made.stays, made.terms.wishes[viewer]))

  // No envy is hidden, even if rounding makes the two shares look equal, and none is made up.
  claim every holder in result.envied { 0 <= holder < made.terms.wishes.size }
  claim every holder in 0..made.terms.wishes.size {
    result.envied.has(holder)
      == (share_weight(made, viewer, holder) > share_weight(made, viewer, viewer))
  }

  painted = made.terms.wishes[viewer]
  holders = List.filled_by(made.terms.wishes.size, holder => Int(holder))
  weights = holders.map(holder => share_weight(made, viewer, holder))
  proof year_is_shared_or_free(made.stays, painted, made.terms.wishes.size)
  prove weights.sum() == range_list(0, made.terms.wishes.size)
    .sum(holder => weight_by_night(made.stays, painted, holder))
  Valuation {
    own: points(painted, weights[viewer]),
    shares: weights.map(weight => points(painted, weight)),
    free: points(painted, total_weight(painted) - weights.sum()),
    envied: holders.filter(holder => weights[holder] > weights[viewer]),
  }
}

pub fn valuations(made: Division) -> List<Valuation> {
  claim result.size == made.terms.wishes.size
  claim every viewer, seen in result { seen == valuation(made, viewer) }

  List.filled_by(made.terms.wishes.size, viewer => valuation(made, viewer))
}
