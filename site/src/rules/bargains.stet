// Choosing a bargain, which is a trade of one offer, or of one and its answer from a household that
// would lose by it.
import ./division { Division }
import ./envy { share_weight }
import ./fairness { Move, is_fairer, lot_from, lots }
import ./offers { Offer }
import ./wishes { total_weight }

// What each household has, and what it would have with every night, by the weight of its wishes.
type Standing { held: List<Int>, totals: List<Int>, lots: List<Int>, no_gains: List<Int> }

fn Standing.new(made: Division) -> Standing {
  Standing {
    held: List.filled_by(made.terms.wishes.size, it => share_weight(made, it, it)),
    totals: made.terms.wishes.map(painted => total_weight(painted)),
    lots: lots(made),
    no_gains: List.filled(made.terms.wishes.size, 0),
  }
}

fn Standing.lots_after(self, gains: [Int], more: [Int]) -> List<Int> {
  List.filled_by(@held.size, it => lot_from(@held[it] + gains[it] + more[it], @totals[it]))
}

// Many trades are fairer, and some of those cost one household far more than another gains. Strain
// tells them apart. It counts everyone, and counts the worst off the most.
fn Standing.strain_after(self, gains: [Int], more: [Int]) -> F64 {
  var strain = 0.0
  for household, total in @totals {
    if total == 0 { continue }

    // The tenth keeps it finite for a household that has nothing.
    ease = 0.1 + F64(@held[household] + gains[household] + more[household]) / F64(total)
    strain += 1.0 / (ease * ease)
  }

  strain
}

// A quick test that rules out most trades: among those whom a trade touches, the lowest mustn't
// fall.
fn Standing.might_be_fairer(self, gains: [Int], more: [Int]) -> Bool {
  var lowest_before = 1.0, lowest_after = 1.0
  for household, total in @totals {
    gain = gains[household] + more[household]
    if gain == 0 { continue }
    lowest_before = min(lowest_before, F64(@held[household]) / F64(total))
    lowest_after = min(lowest_after, F64(@held[household] + gain) / F64(total))
  }

  lowest_after >= lowest_before
}

// The best trade that has been seen so far.
type Choice { moves: List<Move>? = none, strain: F64 = F64.infinity() }

// The strain that these gains would leave, if they're fairer and beat the choice so far.
fn Choice.beaten_by(self, standing: Standing, gains: [Int], more: [Int]) -> F64? {
  if not standing.might_be_fairer(gains, more) { return none }
  strain = standing.strain_after(gains, more)
  if strain < @strain and is_fairer(standing.lots_after(gains, more), standing.lots) {
    strain
  } else {
    none
  }
}

// The best trade for the first household in `queue` that can make one.
pub fn best_bargain(made: Division, offered: [Offer], queue: [Int]) -> List<Move>? {
  standing = Standing(made)
  cheap = cheapest(offered, standing)
  by_taker = List.filled_by(queue.size, taker => cheap.filter(offer => offer.taker() == taker))
  for household in queue {
    if best_for(household, by_taker, standing) is some(moves) { return moves }
  }

  none
}

// Tries each of a household's offers alone, and with each answer from one that would lose by it.
fn best_for(household: Int, by_taker: [List<Offer>], standing: Standing) -> List<Move>? {
  var best = Choice {}
  for offer in by_taker[household] {
    if best.beaten_by(standing, offer.gains, standing.no_gains) is some(strain) {
      best = Choice { moves: [offer.move], strain }
    }

    for loser, gain in offer.gains {
      if gain >= 0 { continue }
      for answer in by_taker[loser] {
        strain = best.beaten_by(standing, offer.gains, answer.gains) else continue
        if interferes(offer.move, answer.move) { continue }
        best = Choice { moves: [offer.move, answer.move], strain }
      }
    }
  }

  best.moves
}

// There are too many offers to try every pair. So among those in which one household gains the same
// from the same others, this keeps the one that costs them least.
fn cheapest(offered: [Offer], standing: Standing) -> List<Offer> {
  strains = offered.map(offer => standing.strain_after(offer.gains, standing.no_gains))
  var found = Map<List<Int>, Int>()
  for at, offer in offered {
    edit best = found.get_or_insert(offer.gains.map(gain => max(gain, -1)), at)
    if strains[at] < strains[best] { best = at }
  }

  found.values().map(at => offered[at])
}

// Each offer was priced as if it were the only one, so two can't share a stay or a night.
fn interferes(a: Move, b: Move) -> Bool {
  added = b.kept + [b.taken]
  a.gone.any(stay => b.gone.has(stay))
    or (a.kept + [a.taken]).any(stay => added.any(other => stay.clashes_with(other)))
}
