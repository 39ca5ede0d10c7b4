// Making room for as many households as could come. Unlike the rest of the search, this is exact.
//
// A household that could come at all could come for a shortest stay with a night that it wants,
// which is here called a visit. And if a group can all visit, they can do so one after another,
// each as early as it can. So it's enough to know how early each group could be done.
import ./division { Division, Stay, Terms }
import ./fairness { Move, moved }
import ./offers { Market }

// A set of households, with a bit for each. A plan has no more than eight.
type Group = u8

fn bit(household: Int) -> Group { u8(1) << household }

// The moves that let in as many households as could come, or none if as many already do.
pub fn make_room(made: Division) -> List<Move>? {
  if made.households_served() == made.terms.wishes.size { return none }
  visits = most_visits(made)
  if visits.size <= made.households_served() { return none }

  // Only a household that has nothing takes its visit, which may leave another with nothing.
  var after = copy made, moves = List<Move>()
  while visits.first_where(visit => not after.serves(visit.household)) is some(visit) {
    move = Market(after).offer(visit).move
    after = moved(after, move) else panic("a visit isn't allowed")
    moves.push(move)
  }

  moves
}

// A visit each for the largest group that can come. Of several, it's one that turns away fewest of
// those who have a stay now.
fn most_visits(made: Division) -> List<Stay> {
  var best = List<Stay>()
  for found in earliest_visits(made.terms) {
    visits = found else continue
    if (visits.size, kept_by(visits, made)) > (best.size, kept_by(best, made)) { best = visits }
  }

  best
}

fn kept_by(visits: [Stay], made: Division) -> Int {
  visits.count(visit => made.serves(visit.household))
}

// For each group, the visits that are over soonest, or none if they can't all come.
fn earliest_visits(terms: Terms) -> List<List<Stay>?> {
  require terms.wishes.size <= 8

  arrivals = List.filled_by(terms.wishes.size, household => arrivals_of(terms, household))
  var found: List<List<Stay>?> = [some([])]
  for group in 1..1 << terms.wishes.size {
    var best: List<Stay>? = none
    for last in reverse 0..terms.wishes.size {
      if (u8(group) & bit(last)) == 0 { continue }
      earlier = found[u8(group) ^ bit(last)] else continue
      from = arrivals[last].first_where(night => night >= end_of(earlier)) else continue
      visit = Stay { household: last, from, to: from + terms.lengths.shortest }
      if best is some(other) and end_of(other) <= visit.to { continue }
      best = earlier + [visit]
    }

    found.push(best)
  }

  found
}

fn end_of(visits: [Stay]) -> Int { visits.last()?.to else 0 }

// The nights on which a household's visit could begin, in order.
fn arrivals_of(terms: Terms, household: Int) -> List<Int> {
  var nights = List<Int>()
  for from in 0..terms.nights {
    visit = Stay { household, from, to: from + terms.lengths.shortest }
    if terms.allows(visit) and terms.is_wanted(visit) { nights.push(from) }
  }

  nights
}
