// A short way to write wishes and divisions in tests, with a character for each night.
import random
import ./as_shown { first_terms, step_toward }
import ./division { Division, Lengths, Stay, StayLength, Terms }
import ./envy { valuations }
import ./plans { Plan }
import ./trading { Trading }
import ./wishes { Wish }

// "L" is longed for, "w" is welcome, "x" is impossible and "." is blank.
pub fn painted(sketch: Str) -> List<Wish> {
  sketch.bytes.map(mark => match mark {
    'L' => Wish.longed_for
    'w' => Wish.welcome
    'x' => Wish.impossible
    else => Wish.blank
  })
}

pub fn terms_of(sketches: [Str], shortest: StayLength = 2, longest: StayLength = 4) -> Terms {
  Terms {
    nights: sketches[0].size,
    lengths: Lengths { shortest, longest },
    wishes: sketches.map(painted),
  }
}

// Each run of a letter is a stay, where "A" is the first household, and "." is a free night.
pub fn divided(terms: Terms, sketch: Str) -> Division {
  var made = Division(terms), from = 0
  for to in 1..=sketch.size {
    if to < sketch.size and sketch[to] == sketch[from] { continue }
    stay = Stay { household: Int(sketch[from]) - 'A', from, to }
    if sketch[from] != '.' and not made.add(stay) { panic("the sketch breaks a rule") }
    from = to
  }

  made
}

// The same terms, with the stays of a sketch agreed.
pub fn agreeing(terms: Terms, sketch: Str) -> Terms {
  Terms { ..terms, agreed: divided(terms, sketch).stays }
}

// The same terms, with up to `most` stays agreed wherever a seed puts them, wanted or not.
pub fn with_drawn_stays(terms: Terms, seed: Int, most: Int) -> Terms {
  var rng = random.new(seed), made = Division(terms)
  for _ in 0..most {
    (household, from) = (rng.below(terms.wishes.size), rng.below(terms.nights))
    to = from + rng.between(terms.lengths.shortest, terms.lengths.longest)
    _ = made.add(Stay { household, from, to })
  }

  Terms { ..terms, agreed: made.stays }
}

pub fn sketch_of(made: Division) -> Text {
  var sketch = ""
  for night in 0..made.terms.nights {
    sketch.push(made.stay_on(night).map(stay => u8('A' + stay.household)) else '.')
  }

  sketch
}

pub fn settled(terms: Terms) -> Trading {
  var search = Trading(terms)
  while search.step() {}
  search
}

// Searches as the page does, which matters once a stay has been agreed as it was shown.
pub fn calendar_of(plan: Plan) -> Division {
  var search = Trading(first_terms(plan))
  while step_toward(edit search, plan.terms()) {}
  search.made
}

pub fn own_points(made: Division) -> List<Int> { valuations(made).map(seen => seen.own) }

// A leap year of wishes that a seed decides, painted in strokes of up to `longest_stroke` nights.
pub fn drawn_year(seed: Int, households: Int, longest_stroke: Int, lengths: Lengths) -> Terms {
  var rng = random.new(seed), wishes = List<List<Wish>>()
  for _ in 0..households {
    var year = List<Wish>()
    while year.size < 366 {
      year.grow_by(rng.between(1, longest_stroke), Wish.all[rng.below(4)])
    }

    year.truncate(366)
    wishes.push(year)
  }

  Terms { nights: 366, lengths, wishes }
}

// A year in which everyone longs for Easter and for high summer, and welcomes the months round it.
// About half would welcome any night. Such wishes take far more trades than scattered ones do.
pub fn drawn_summer(seed: Int, households: Int) -> Terms {
  var rng = random.new(seed), wishes = List<List<Wish>>()
  for _ in 0..households {
    var year = List.filled(365, if rng.below(2) == 0 { Wish.welcome } else { Wish.blank })
    year[150 - rng.below(100)..220 + rng.below(100)].fill(:welcome)
    year[190 - rng.below(40)..195 + rng.below(40)].fill(:longed_for)
    year[83..87].fill(:longed_for)
    wishes.push(year)
  }

  Terms { nights: 365, lengths: Lengths { shortest: 2, longest: 10 }, wishes }
}

// A few weeks in which up to eight households want about as many nights as their shortest stays
// would fill. Some of them can't make a few of the nights, and a few can't be served at all.
pub fn drawn_crowd(seed: Int) -> Terms {
  var rng = random.new(seed), wishes = List<List<Wish>>()
  (households, shortest) = (rng.between(2, 8), StayLength(rng.between(1, 5)))
  (margin, holiday) = (rng.below(2 * shortest), (households - 1) * shortest + rng.below(3))
  nights = holiday + 2 * margin
  for _ in 0..households {
    var painted = List.filled(nights, Wish.blank)
    (first, other) = (margin + rng.below(holiday), rng.below(nights))
    from = max(margin, first - rng.below(holiday))
    painted[from..min(margin + holiday, first + 1 + rng.below(holiday))].fill(:longed_for)
    painted[other..min(nights, other + rng.below(4))].fill(Wish.all[rng.below(4)])
    wishes.push(painted)
  }

  Terms { nights, lengths: Lengths { shortest, longest: shortest + rng.below(6) }, wishes }
}

// A slow model of the most households that could each have a night that they want. For each morning
// it finds every set of them, as bits, that could have come and gone by then, in stays of any
// length. Those who want a night of their own agreed stays come in any case.
pub fn most_who_could_come(terms: Terms) -> Int {
  var booked = 0
  for stay in terms.agreed {
    nights = terms.wishes[stay.household][stay.from..stay.to]
    if nights.has(:longed_for) or nights.has(:welcome) { booked |= 1 << stay.household }
  }

  var gone_by: List<Set<Int>> = [Set.of([booked])]
  for to in 1..=terms.nights {
    var sets = copy gone_by[to - 1]
    for household, painted in terms.wishes {
      for from in max(0, to - terms.lengths.longest)..=to - terms.lengths.shortest {
        nights = painted[from..to]
        if nights.has(:impossible) or not (nights.has(:longed_for) or nights.has(:welcome)) {
          continue
        }

        if terms.agreed.any(it => it.from < to and from < it.to) { continue }
        if terms.agreed.any(it => it.household == household and (it.to == from or it.from == to)) {
          continue
        }

        for earlier in gone_by[from] { sets.add(earlier | (1 << household)) }
      }
    }

    gone_by.push(sets)
  }

  var most = 0
  for came in gone_by[terms.nights] { most = max(most, came.count_ones()) }
  most
}

pub fn how_many_come(made: Division) -> Int {
  var came = Set<Int>()
  for stay in made.stays {
    nights = made.terms.wishes[stay.household][stay.from..stay.to]
    if nights.has(:longed_for) or nights.has(:welcome) { came.add(stay.household) }
  }

  came.size
}
