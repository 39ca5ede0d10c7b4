// Choosing the next trade, which is one offer or two that go together, as in a swap.
import ./division { Division }
import ./envy { share_weight }
import ./fairness { Move, is_fairer, lot_from }
import ./offers { Offer }
import ./wishes { total_weight }

// What each household has, and what it would have with every night, by the weight of its wishes.
type Standing { held: List<Int>, totals: List<Int> }

fn Standing.new(made: Division) -> Standing {
  Standing {
    held: List.filled_by(made.terms.wishes.size, it => share_weight(made, it, it)),
    totals: made.terms.wishes.map(painted => total_weight(painted)),
  }
}

fn Standing.lots_after(self, gains: [Int], more: [Int]) -> List<Int> {
  List.filled_by(@held.size, it => lot_from(@held[it] + gains[it] + more[it], @totals[it]))
}

// Many trades are fairer, and some of those cost one household far more than another gains. Strain
// tells them apart. It counts everyone, and counts the worst off the most.
fn Standing.strain_after(self, gains: [Int], more: [Int]) -> F64 {
  var strain = 0.0
  for household, total in @totals {
    if total == 0 { continue }

    // The tenth keeps it finite for a household that has nothing.
    ease = 0.1 + F64(@held[household] + gains[household] + more[household]) / F64(total)
    strain += 1.0 / (ease * ease)
  }

  strain
}

// Of the trades that make the division fairer, the one that leaves the least strain.
pub fn best_bargain(made: Division, offered: [Offer]) -> List<Move>? {
  standing = Standing(made)
  no_gains = List.filled(standing.held.size, 0)
  before = standing.lots_after(no_gains, no_gains)
  var best: (Int, Int?)? = none, least_strain = F64.infinity()
  for (first, second) in pairings(offered, standing) {
    gains = offered[first].gains[..]
    more = if second is some(at) { offered[at].gains[..] } else { no_gains[..] }
    strain = standing.strain_after(gains, more)
    if strain >= least_strain or not is_fairer(standing.lots_after(gains, more), before) {
      continue
    }

    if second is some(at) and interferes(offered[first].move, offered[at].move) { continue }
    (best, least_strain) = ((first, second), strain)
  }

  (first, second) = try best
  var moves: List<Move> = [offered[first].move]
  if second is some(at) { moves.push(offered[at].move) }
  moves
}

// Positions in `offered`: each offer alone, and the cheaper ones with each answer that a household
// which loses by them could make.
fn pairings(offered: [Offer], standing: Standing) -> List<(Int, Int?)> {
  var found = List<(Int, Int?)>()
  for at in 0..offered.size { found.push((at, none)) }

  cheap = cheapest(offered, standing)
  by_taker =
    List.filled_by(standing.held.size, taker => cheap.filter(at => offered[at].taker() == taker))
  for first in cheap {
    for household, gain in offered[first].gains {
      if gain >= 0 { continue }
      for second in by_taker[household] { found.push((first, second)) }
    }
  }

  found
}

// There are too many offers to try every pair. So among those in which one household gains the same
// from the same others, this finds the position of the one that costs them least.
fn cheapest(offered: [Offer], standing: Standing) -> List<Int> {
  no_gains = List.filled(standing.held.size, 0)
  strains = offered.map(offer => standing.strain_after(offer.gains, no_gains))
  var found = Map<List<Int>, Int>()
  for at, offer in offered {
    edit best = found.get_or_insert(offer.gains.map(gain => max(gain, -1)), at)
    if strains[at] < strains[best] { best = at }
  }

  found.values()
}

// Each offer was priced as if it were the only one, so two can't share a stay or a night.
fn interferes(a: Move, b: Move) -> Bool {
  added = b.kept + [b.taken]
  a.gone.any(stay => b.gone.has(stay))
    or (a.kept + [a.taken]).any(stay => added.any(other => stay.clashes_with(other)))
}
