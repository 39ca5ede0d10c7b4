// Whichever households a division serves, they could all have visits that are over no later than
// its stays are. So no division serves more than the largest group that can visit.
part of room

spec fn is_served_as_agreed(terms: Terms, household: Int) -> Bool {
  any stay in terms.agreed { stay.household == household and terms.is_wanted(stay) }
}

// Whether a division serves a household that the agreed stays alone wouldn't.
spec fn is_let_in(made: Division, household: Int) -> Bool {
  gets_a_wanted_night(made, household) and not is_served_as_agreed(made.terms, household)
}

spec fn how_many_let_in(made: Division) -> Int {
  range_list(0, made.terms.wishes.size).count(it => is_let_in(made, it))
}

spec fn can_visit(terms: Terms, household: Int, from: Int) -> Bool {
  to = from + terms.lengths.shortest
  0 <= from
    and to <= terms.nights
    and (every night in from..to { terms.wishes[household][night] != :impossible })
    and (any night in from..to { terms.wishes[household][night].weight > 0 })
    and (every other in terms.agreed { not Stay { household, from, to }.clashes_with(other) })
    and not is_served_as_agreed(terms, household)
}

spec fn are_arrivals(terms: Terms, household: Int, nights: [Int]) -> Bool {
  (every from in 0..terms.nights {
    if can_visit(terms, household, from) { nights.has(from) }
  })
    and every i, a in nights {
      every j, b in nights { i >= j or a < b }
    }
}

spec fn is_over_by(visits: List<Stay>?, morning: Int) -> Bool {
  visits is some(all) and (all.last()?.to else 0) <= morning
}

// `visits` are over no later than they would be if `last` came after the rest of the group.
spec fn beats(terms: Terms, visits: List<Stay>?, rest: List<Stay>?, last: Int) -> Bool {
  every from in 0..terms.nights {
    if is_over_by(rest, from) and can_visit(terms, last, from) {
      is_over_by(visits, from + terms.lengths.shortest)
    }
  }
}

spec fn is_earliest(terms: Terms, found: [List<Stay>?], group: Group, visits: List<Stay>?) -> Bool {
  (if visits is some(all) { all.size == group.count_ones() })
    and every last in 0..terms.wishes.size {
      if has(group, last) { beats(terms, visits, found[without(group, last)], last) }
    }
}

spec fn are_earliest(terms: Terms, found: [List<Stay>?]) -> Bool {
  found.size > 0
    and is_over_by(found[0], 0)
    and every group, visits in found { is_earliest(terms, found, u8(group), visits) }
}

spec fn has_come_by(made: Division, household: Int, morning: Int) -> Bool {
  any stay in made.stays {
    stay.household == household and stay.to <= morning and made.terms.is_wanted(stay)
  }
}

// A stay with a wanted night has a visit inside it.
proof fn stay_holds_a_visit(terms: Terms, stay: Stay) {
  require terms.allows(stay) and terms.is_wanted(stay)
  require not is_served_as_agreed(terms, stay.household)
  require every other in terms.agreed { not stay.clashes_with(other) }
  claim any from in stay.from..=stay.to - terms.lengths.shortest {
    can_visit(terms, stay.household, from)
  }

  if range_list(stay.from, stay.to).first_where(it => terms.wishes[stay.household][it].weight > 0)
      is some(night) {
    prove can_visit(terms, stay.household, min(night, stay.to - terms.lengths.shortest))
  }
}

// Take off the household that leaves last. The others have all left by the time that it arrives.
proof fn visits_are_no_later(other: Division, found: [List<Stay>?], group: Group, morning: Int) {
  require other.terms.wishes.size <= 8 and found.size == 256 and are_earliest(other.terms, found)
  require morning >= 0
  require every household in 0..8 {
    if has(group, household) { has_come_by(other, household, morning) }
  }

  require every household in 0..8 {
    if has(group, household) { not is_served_as_agreed(other.terms, household) }
  }

  claim is_over_by(found[group], morning)
  decreases morning

  if group == 0 { return }
  if other.stays.first_where(
    it => it.to == morning and has(group, it.household) and other.terms.is_wanted(it)
  ) is some(last) {
    prove other.terms.allows(last) and 0 <= last.household < 8
    spec rest = without(group, last.household)
    prove every household in 0..8 {
      has(rest, household) == (has(group, household) and household != last.household)
    }

    prove every household in 0..8 {
      if has(rest, household) { has_come_by(other, household, last.from) }
    } by {
      if has(rest, household) {
        prove has(group, household) and household != last.household
        prove has_come_by(other, household, morning)
        if other.stays.first_where(
          it => it.household == household and it.to <= morning and other.terms.is_wanted(it)
        ) is some(stay) {
          prove not stay.clashes_with(last) and stay.to <= last.from
        }
      }
    }

    prove 0 <= last.from < morning
    prove are_earliest(other.terms, found)
    visits_are_no_later(other, found, rest, last.from)
    stay_holds_a_visit(other.terms, last)
    prove is_earliest(other.terms, found, group, found[group])
  } else {
    visits_are_no_later(other, found, group, morning - 1)
  }
}

// Those of the first `households` that a division lets in.
spec fn group_served(made: Division, households: Int) -> Group {
  require 0 <= households <= 8
  claim every it in 0..8 { has(result, it) == (it < households and is_let_in(made, it)) }

  claim result.count_ones() == range_list(0, households).count(it => is_let_in(made, it))

  if households == 0 { return 0 }
  earlier = group_served(made, households - 1)
  if is_let_in(made, households - 1) { earlier | bit(households - 1) } else { earlier }
}

proof fn some_group_is_as_large(other: Division, found: [List<Stay>?]) {
  require other.terms.wishes.size <= 8 and found.size == 256 and are_earliest(other.terms, found)
  claim any visits in found { visits is some(all) and all.size == how_many_let_in(other) }

  spec group = group_served(other, other.terms.wishes.size)
  visits_are_no_later(other, found, group, other.terms.nights)
  prove is_earliest(other.terms, found, group, found[group])
}

spec fn how_many_served(made: Division) -> Int {
  range_list(0, made.terms.wishes.size).count(it => gets_a_wanted_night(made, it))
}

proof fn served_or_left_out(made: Division) {
  claim left_out(made) + how_many_served(made) == range_list(0, made.terms.wishes.size)
    .count(it => made.terms.wishes[it].any(wish => wish.weight > 0))
}

spec fn how_many_served_as_agreed(terms: Terms) -> Int {
  range_list(0, terms.wishes.size).count(it => is_served_as_agreed(terms, it))
}

proof fn served_as_agreed_or_let_in(made: Division) {
  claim how_many_served(made) == how_many_served_as_agreed(made.terms) + how_many_let_in(made)
}

proof fn most_served_is_fewest_left_out(made: Division) {
  require every other: Division {
    if other.terms == made.terms {
      how_many_served_as_agreed(made.terms) + how_many_let_in(other) <= how_many_served(made)
    }
  }

  claim leaves_out_fewest(made)

  prove every other: Division {
    if other.terms == made.terms { left_out(made) <= left_out(other) }
  } by {
    served_as_agreed_or_let_in(other)
    served_or_left_out(made)

    // Both divisions have the same households that want something.
    served_or_left_out(other)
  }
}
