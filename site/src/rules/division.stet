// A division of the year into stays. Its claims are the cabin's rules, and no other file can write
// its fields, so nothing that the page shows can break them.
import json { Json }
import ./dates { Span }
import ./wishes { Wish }

pub const fewest_nights = 1
pub const most_nights = 28

pub type StayLength = Int where fewest_nights <= it <= most_nights

// What the family has agreed about the length of a stay.
pub data Lengths { shortest: StayLength, longest: StayLength } where shortest <= longest
pub Lengths is Json

// All that a division depends on. Households and nights are both numbered from 0.
pub data Terms { nights: Size, lengths: Lengths, wishes: List<List<Wish>>, agreed: List<Stay> = [] }
  where wishes.all(painted => painted.size == nights) and keep_the_rules(agreed, lengths, wishes)

// A household sleeps at the cabin from the night `from`, and leaves on the morning of `to`.
pub data Stay { household: Int, from: Int, to: Int }
pub Stay is Json

pub fn Stay.nights(self) -> Int { @to - @from }

pub fn Stay.span(self) -> Span { Span { from: @from, to: @to } }

pub fn Stay.covers(self, night: Int) -> Bool { @from <= night < @to }

pub fn Stay.overlaps(self, other: Stay) -> Bool { @from < other.to and other.from < @to }

// One household's stays can't even touch, since they would then be one longer stay.
pub fn Stay.clashes_with(self, other: Stay) -> Bool {
  if @household == other.household {
    @from <= other.to and other.from <= @to
  } else {
    @overlaps(other)
  }
}

pub fn Stay.fits(self, lengths: Lengths, wishes: [List<Wish>]) -> Bool {
  0 <= @household < wishes.size
    and 0 <= @from < @to <= wishes[@household].size
    and lengths.shortest <= @nights() <= lengths.longest
    and not wishes[@household][@from..@to].has(:impossible)
}

// Whether these stays could all be on one calendar.
pub fn keep_the_rules(stays: [Stay], lengths: Lengths, wishes: [List<Wish>]) -> Bool {
  claim result
    == ((every stay in stays { stay.fits(lengths, wishes) }) and every i, a in stays {
      every j, b in stays { i == j or not a.clashes_with(b) }
    })

  for at, stay in stays {
    if not stay.fits(lengths, wishes) { return false }
    if stays[..at].any(earlier => earlier.clashes_with(stay)) { return false }
  }

  true
}

// Once a household is removed, those after it each move up one place, and their stays go with them.
pub fn without_household(stays: [Stay], household: Int) -> List<Stay> {
  stays.filter(stay => stay.household != household).map(stay => Stay {
    ..stay,
    household: stay.household - (if stay.household > household { 1 } else { 0 }),
  })
}

pub fn Terms.allows(self, stay: Stay) -> Bool { stay.fits(@lengths, @wishes) }

// Whether a stay could be added without disturbing any that's agreed.
pub fn Terms.has_room_for(self, stay: Stay) -> Bool {
  @allows(stay) and not @agreed.any(other => stay.clashes_with(other))
}

// Whether a stay has a night that its household wants.
pub fn Terms.is_wanted(self, stay: Stay) -> Bool {
  @wishes[stay.household][stay.from..stay.to].any(wish => wish.weight > 0)
}

pub type Division { pub readonly terms: Terms, pub readonly stays: List<Stay> }
  claim every stay in @stays { @terms.allows(stay) }
  claim every i, a in @stays {
    every j, b in @stays { i == j or not a.clashes_with(b) }
  }
  claim every stay in @terms.agreed { @stays.has(stay) }

pub fn Division.new(take terms: Terms) -> Division { Division { stays: terms.agreed, terms } }

// Returns false, and changes nothing, if the stay would break a rule.
pub fn Division.add(edit self, stay: Stay) -> Bool {
  claim result
    == (@terms.allows(stay) and every other in old @stays { not stay.clashes_with(other) })
  claim @stays == if result { old @stays + [stay] } else { old @stays }
  claim @terms == old @terms

  if not @terms.allows(stay) or @stays.any(other => stay.clashes_with(other)) { return false }
  @stays.push(stay)
  true
}

// Returns false if there's no such stay, or if it's agreed.
pub fn Division.remove(edit self, stay: Stay) -> Bool {
  claim result == ((old @stays).has(stay) and not @terms.agreed.has(stay))
  claim if result { is_permutation(@stays + [stay], old @stays) } else { @stays == old @stays }
  claim @stays.has(stay) == @terms.agreed.has(stay)
  claim @terms == old @terms

  if @terms.agreed.has(stay) { return false }
  at = @stays.find(stay) else return false
  _ = @stays.swap_remove(at)
  true
}

pub fn Division.has_all(self, stays: [Stay]) -> Bool { stays.all(stay => @stays.has(stay)) }

// The stay that a night is part of, or none if the cabin is free.
pub fn Division.stay_on(self, night: Int) -> Stay? {
  claim every stay in @stays { stay.covers(night) == (result == stay) }
  claim if result is some(stay) { @stays.has(stay) }

  @stays.first_where(stay => stay.covers(night))
}

// A household's stays, in the order of the year.
pub fn Division.stays_of(self, household: Int) -> List<Stay> {
  claim is_permutation(result, @stays.filter(stay => stay.household == household))
  claim every i in 1..result.size { result[i - 1].from <= result[i].from }

  @stays.filter(stay => stay.household == household).sorted_by(stay => stay.from)
}

pub fn Division.serves(self, household: Int) -> Bool {
  claim result == gets_a_wanted_night(self, household)

  @stays.any(stay => stay.household == household and @terms.is_wanted(stay))
}

pub fn Division.households_served(self) -> Int {
  claim result == range_list(0, @terms.wishes.size).count(it => gets_a_wanted_night(self, it))

  List.filled_by(@terms.wishes.size, it => Int(it)).count(it => @serves(it))
}

pub spec fn gets_a_wanted_night(made: Division, household: Int) -> Bool {
  any stay in made.stays {
    stay.household == household
      and any night in stay.from..stay.to { made.terms.wishes[household][night].weight > 0 }
  }
}

// How many households want some night, and get no night that they want.
pub spec fn left_out(made: Division) -> Int {
  range_list(0, made.terms.wishes.size).count(
    household => made.terms.wishes[household].any(wish => wish.weight > 0)
      and not gets_a_wanted_night(made, household)
  )
}

pub spec fn leaves_out_fewest(made: Division) -> Bool {
  every other: Division {
    if other.terms == made.terms { left_out(made) <= left_out(other) }
  }
}

// What must never happen to a cousin, said without the helpers that the code uses.
pub proof fn nobody_is_let_down(division: Division, night: Int) {
  // Two stays never share a night.
  claim every i, a in division.stays {
    every j, b in division.stays {
      if a.from <= night < a.to and b.from <= night < b.to { i == j }
    }
  }

  // Nobody is sent on a night that they can't come.
  claim every stay in division.stays {
    if stay.from <= night < stay.to { division.terms.wishes[stay.household][night] != :impossible }
  }

  // Nobody drives all that way for less than was agreed, or stays for more.
  claim every stay in division.stays {
    division.terms.lengths.shortest <= stay.to - stay.from <= division.terms.lengths.longest
  }

  // Whoever has booked flights for an agreed stay has each of its nights, and nobody else does.
  claim every booked in division.terms.agreed {
    if booked.from <= night < booked.to {
      (any stay in division.stays { stay.from <= night < stay.to })
        and every stay in division.stays {
          if stay.from <= night < stay.to { stay == booked }
        }
    }
  }

  // Nobody gets round the longest stay by having two in a row.
  claim every a in division.stays {
    every b in division.stays {
      if a.to == b.from { a.household != b.household }
    }
  }
}

// A division that was made around only some agreed stays, and has the rest too, leaves out as few
// as any that's made around them all.
pub proof fn agreeing_more_lets_nobody_else_in(made: Division, other: Division) {
  require leaves_out_fewest(made)
  require other.terms == Terms { ..made.terms, agreed: other.terms.agreed }
  require every stay in made.terms.agreed { other.terms.agreed.has(stay) }
  claim left_out(made) <= left_out(other)

  spec alike = Division { terms: made.terms, stays: other.stays }
  prove left_out(made) <= left_out(alike)
}
