// All that a family has entered. The calendar isn't part of it, since that follows from the rest.
import json { Json }
import unicode
import ./as_shown { has_only_agreed_stays }
import ./closed { are_runs, counted, is_closed, is_open_for, joined }
import ./dates { Span, Year, nights_in }
import ./division { Lengths, Stay, StayLength, Terms, keep_the_rules, without_household }
import ./wishes { Wish }

pub const longest_name = 30

pub type Name = Text where not it.is_blank() and it.char_count() <= longest_name

// Each household has a color of its own, so this is also the limit on how many there can be.
pub type Color = lake | pine | clay | plum | teal | ochre | berry | slate
pub Color is Json

pub data Household { key color: Color, name: Name, wishes: List<Wish> }
pub Household is Json

pub fn Household.count(self, wish: Wish) -> Int { @wishes.count(it => it == wish) }

pub fn Household.nights_painted(self) -> Int { @wishes.size - @count(:blank) }

pub fn Household.wants_anything(self) -> Bool { @wishes.any(wish => wish.weight > 0) }

// The agreed stays are in the order of the year. as_shown.stet explains `divided_around`.
// The wishes are as they were painted, even on the nights that are `closed`.
pub data Plan {
  cabin: Name,
  year: Year,
  lengths: Lengths,
  households: List<Household>,
  agreed: List<Stay> = [],
  divided_around: List<Stay>? = none,
  closed: List<Span> = [],
}
  where not households.is_empty()
    and are_distinct(households)
    and households.all(household => household.wishes.size == nights_in(year))
    and keep_the_rules(agreed, lengths, households.map(household => household.wishes))
    and has_only_agreed_stays(divided_around, agreed)
    and are_runs(closed, nights_in(year))
    and agreed.all(stay => is_open_for(stay, closed))

pub Plan is Json

pub fn are_distinct(households: [Household]) -> Bool {
  households.all(
    a => households.count(b => a.color == b.color or is_same_name(a.name, b.name)) == 1
  )
}

fn is_same_name(a: Str, b: Str) -> Bool { unicode.name_key(a) == unicode.name_key(b) }

pub table Refusal | message: Str {
  bad_name        | "A name needs from 1 to 30 characters."
  name_taken      | "Two households can't have the same name."
  too_many        | "There's room for eight households."
  too_few         | "A plan needs at least one household."
}

pub fn name_from(typed: Str) -> Name { Name.of(unicode.trim(typed)) else fail Refusal.bad_name }

// A plan in which nothing is painted yet.
pub fn Plan.new(cabin: Str, year: Year, names: [Str]) -> Plan {
  first = names.first() else fail Refusal.too_few
  var plan = Plan {
    cabin: name_from(cabin),
    year,
    lengths: Lengths { shortest: 2, longest: 10 },
    households: [unpainted(name_from(first), :lake, year)],
  }

  for name in names[1..] { plan.add_household(name) }
  plan
}

fn unpainted(name: Name, color: Color, year: Year) -> Household {
  Household { color, name, wishes: List.filled(nights_in(year), Wish.blank) }
}

pub fn Plan.wants_an_open_night(self, household: Household) -> Bool {
  counted(household.wishes, @closed).any(wish => wish.weight > 0)
}

pub fn Plan.terms(self) -> Terms {
  claim result.lengths == @lengths and result.agreed == @agreed
  claim result.wishes == @households.map(it => counted(it.wishes, @closed))

  // With nothing closed, the year is divided by the wishes just as they're painted.
  claim if @closed.is_empty() { result.wishes == @households.map(it => it.wishes) }

  wishes = @households.map(it => counted(it.wishes, @closed))
  Terms { nights: nights_in(@year), lengths: @lengths, wishes, agreed: @agreed }
}

// Changes the house rules, the wishes and the closed nights, and releases the agreed stays that
// don't fit the new ones.
fn Plan.revise(
  edit self,
  lengths: Lengths,
  take households: List<Household>,
  take closed: List<Span>,
) {
  claim @cabin == old @cabin
    and @year == old @year
    and @lengths == lengths
    and @households == old households
    and @closed == old closed
  claim every stay: Stay {
    @agreed.has(stay)
      == ((old @agreed).has(stay)
        and stay.fits(@lengths, @households.map(it => it.wishes))
        and is_open_for(stay, @closed))
  }

  wishes = households.map(it => it.wishes)
  agreed = @agreed.filter(stay => stay.fits(lengths, wishes) and is_open_for(stay, closed))
  var revised = Plan { ..self, lengths, households, closed, agreed, divided_around: none }
  revised.divided_around = as_shown.after_revising(self, revised.terms())
  self = revised
}

pub fn Plan.set_wishes(edit self, household: Int, painted: [Wish]) {
  var households = copy @households
  households[household].wishes = painted
  @revise(@lengths, households, @closed)
}

pub fn Plan.find(self, name: Str) -> Size? {
  @households.find_where(household => is_same_name(household.name, name))
}

pub fn Plan.named(self, name: Str) -> read Household? { @households[try @find(name)] }

pub fn Plan.spare_color(self) -> Color? {
  Color.all.first_where(color => @households.all(household => household.color != color))
}

pub fn Plan.add_household(edit self, typed: Str) {
  name = name_from(typed)
  if @find(name) is not none { fail Refusal.name_taken }
  color = @spare_color() else fail Refusal.too_many
  @households.push(unpainted(name, color, @year))
}

pub fn Plan.rename_household(edit self, household: Int, typed: Str) {
  name = name_from(typed)
  if @find(name) is some(other) and other != household { fail Refusal.name_taken }
  @households[household].name = name
}

pub fn Plan.remove_household(edit self, household: Int) {
  // Every other household keeps its agreed stays, and nobody inherits one.
  claim if succeeds {
    @agreed.map(stay => (@households[stay.household].color, stay.from, stay.to))
      == (old @agreed)
        .filter(stay => stay.household != household)
        .map(stay => ((old @households)[stay.household].color, stay.from, stay.to))
  }

  if @households.size == 1 { fail Refusal.too_few }
  var households = copy @households
  _ = households.remove(household)
  self = Plan {
    ..self,
    households,
    agreed: without_household(@agreed, household),
    divided_around: as_shown.after_removing(household, self),
  }
}

pub fn Plan.paint(edit self, household: Int, spans: [Span], wish: Wish) {
  require 0 <= household < @households.size

  // Just those nights change, and only for that household.
  claim every night, now in @households[household].wishes {
    now
      == if spans.any(span => span.from <= night < span.to) {
        wish
      } else {
        old @households[household].wishes[night]
      }
  }

  claim @households.size == old @households.size
  claim every other, before in old @households {
    other == household or @households[other] == before
  }

  // No name, color, house rule or closed night changes with them.
  spec painter = old @households[household]
  claim @households[household].name == painter.name
    and @households[household].color == painter.color
  claim @cabin == old @cabin and @year == old @year and @lengths == old @lengths
  claim @closed == old @closed

  // An agreed stay is released just when one of its own nights is painted impossible.
  claim every stay: Stay {
    @agreed.has(stay)
      == ((old @agreed).has(stay)
        and not (stay.household == household
          and wish == :impossible
          and any night in stay.from..stay.to { spans.any(span => span.from <= night < span.to) }))
  }

  var painted = copy @households[household].wishes
  for span in spans { painted[span.from..span.to].fill(wish) }
  @set_wishes(household, painted)
}

// Each limit pushes the other along, so that whichever was chosen last is what holds.
pub fn Plan.set_shortest(edit self, nights: StayLength) {
  claim every stay: Stay {
    @agreed.has(stay) == ((old @agreed).has(stay) and stay.to - stay.from >= nights)
  }

  @revise(
    Lengths { shortest: nights, longest: max(nights, @lengths.longest) },
    @households,
    @closed,
  )
}

pub fn Plan.set_longest(edit self, nights: StayLength) {
  claim every stay: Stay {
    @agreed.has(stay) == ((old @agreed).has(stay) and stay.to - stay.from <= nights)
  }

  @revise(
    Lengths { shortest: min(nights, @lengths.shortest), longest: nights },
    @households,
    @closed,
  )
}

pub fn Plan.close(edit self, nights: Span) {
  claim succeeds == (0 <= nights.from < nights.to <= nights_in(@year))
  claim if fails { identical(self, old self) }
  claim if succeeds {
    every night: Int {
      is_closed(@closed, night)
        == (is_closed(old @closed, night) or nights.from <= night < nights.to)
    }
  }

  // Nobody's painted wishes change, and an agreed stay is released just when it has such a night.
  claim @households == old @households and @lengths == old @lengths
  claim if succeeds {
    every stay: Stay {
      @agreed.has(stay)
        == ((old @agreed).has(stay) and (stay.to <= nights.from or nights.to <= stay.from))
    }
  }

  if nights.fault_in(@year) is some(bad_dates) { fail bad_dates }
  @revise(@lengths, @households, joined(@closed, nights))
}

pub fn Plan.reopen(edit self, run: Span) {
  claim if (old @closed).has(run) {
    every night: Int {
      is_closed(@closed, night)
        == (is_closed(old @closed, night) and not (run.from <= night < run.to))
    }
  }

  claim @households == old @households and @lengths == old @lengths
  claim every stay: Stay { @agreed.has(stay) == (old @agreed).has(stay) }

  @revise(@lengths, @households, @closed.filter(it => it != run))
}
