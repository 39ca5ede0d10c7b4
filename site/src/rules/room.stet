// Making room for as many households as could come. Unlike the rest of the search, this is exact.
//
// A household that could come at all could come for a shortest stay with a night that it wants,
// which is here called a visit. And if a group can all visit, they can do so one after another,
// each as early as it can. So it's enough to know how early each group could be done. Visits keep
// clear of the agreed stays, and a household that one of those serves needs none.
import ./division { Division, Stay, Terms, gets_a_wanted_night, leaves_out_fewest, left_out }
import ./fairness { Move, moved }
import ./offers { Market }

part proofs/room

// A set of households, with a bit for each. A plan has no more than eight.
type Group = u8

fn bit(household: Int) -> Group {
  require 0 <= household < 8

  u8(1) << household
}

fn has(group: Group, household: Int) -> Bool { (group & bit(household)) != 0 }

fn without(group: Group, household: Int) -> Group { group & ~bit(household) }

// The moves that let in as many households as could come, or none if as many already do.
pub fn make_room(made: Division) -> List<Move>? {
  claim if result is none { leaves_out_fewest(made) }

  served = made.households_served()
  if served == made.terms.wishes.size { return none }

  visits = most_visits(made)
  booked = Division(made.terms).households_served()
  prove booked == how_many_served_as_agreed(made.terms)
  if booked + visits.size <= served {
    proof most_served_is_fewest_left_out(made)
    return none
  }

  // Only a household that has nothing takes its visit, which may leave another with nothing.
  var after = copy made, moves = List<Move>()
  while visits.first_where(visit => not after.serves(visit.household)) is some(visit) {
    move = Market(after).offer(visit).move
    after = moved(after, move) else panic("a visit isn't allowed")
    moves.push(move)
  }

  moves
}

// A visit each for the largest group that can come. Of several, it's one that turns away fewest of
// those who have a stay now.
fn most_visits(made: Division) -> List<Stay> {
  claim every other: Division {
    if other.terms == made.terms { how_many_let_in(other) <= result.size }
  }

  earliest = earliest_visits(made.terms)
  var best = List<Stay>()
  for at, found in earliest {
    invariant every seen in earliest[..at] {
      if seen is some(all) { all.size <= best.size }
    }

    visits = found else continue
    if (visits.size, kept_by(visits, made)) > (best.size, kept_by(best, made)) { best = visits }
  }

  prove every other: Division {
    if other.terms == made.terms { how_many_let_in(other) <= best.size }
  } by {
    some_group_is_as_large(other, earliest)
  }

  best
}

fn kept_by(visits: [Stay], made: Division) -> Int {
  visits.count(visit => made.serves(visit.household))
}

// For each group, the visits that are over soonest, or none if they can't all come.
fn earliest_visits(terms: Terms) -> List<List<Stay>?> {
  require terms.wishes.size <= 8
  claim result.size == 256 and are_earliest(terms, result)

  arrivals = List.filled_by(terms.wishes.size, household => arrivals_of(terms, household))
  var found: List<List<Stay>?> = [some([])]
  for group in 1..256 {
    invariant found.size == group and are_earliest(terms, found)

    found.push(earliest_for(terms, arrivals, found, u8(group)))
  }

  found
}

// Tries each of the group as the last to come. `found` has the visits of all the smaller groups.
fn earliest_for(
  terms: Terms,
  arrivals: [List<Int>],
  found: [List<Stay>?],
  group: Group,
) -> List<Stay>? {
  proved require arrivals.size == terms.wishes.size <= 8 and found.size == group
  proved require every household, nights in arrivals { are_arrivals(terms, household, nights) }
  proved require are_earliest(terms, found)
  claim is_earliest(terms, found, group, result)

  var best: List<Stay>? = none
  for last in reverse 0..terms.wishes.size {
    invariant if best is some(all) { all.size == group.count_ones() }
    invariant every tried in last..terms.wishes.size {
      if has(group, tried) { beats(terms, best, found[without(group, tried)], tried) }
    }

    if not has(group, last) { continue }
    earlier = found[without(group, last)] else continue
    from = arrivals[last].first_where(night => night >= end_of(earlier)) else continue
    visit = Stay { household: last, from, to: from + terms.lengths.shortest }
    if best is some(other) and end_of(other) <= visit.to { continue }
    best = earlier + [visit]
  }

  best
}

fn end_of(visits: [Stay]) -> Int { visits.last()?.to else 0 }

// The nights on which a household's visit could begin, in order.
fn arrivals_of(terms: Terms, household: Int) -> List<Int> {
  require 0 <= household < terms.wishes.size
  claim are_arrivals(terms, household, result)

  if terms.agreed.any(stay => stay.household == household and terms.is_wanted(stay)) { return [] }
  var nights = List<Int>()
  for from in 0..terms.nights {
    visit = Stay { household, from, to: from + terms.lengths.shortest }
    if terms.has_room_for(visit) and terms.is_wanted(visit) { nights.push(from) }
  }

  nights
}
