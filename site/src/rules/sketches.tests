// A short way to write wishes and divisions in tests, with a character for each night.
import random
import ./division { Division, Lengths, Stay, StayLength, Terms }
import ./trading { Trading }
import ./wishes { Wish }

// "L" is longed for, "w" is welcome, "x" is impossible and "." is blank.
pub fn painted(sketch: Str) -> List<Wish> {
  sketch.bytes.map(mark => match mark {
    'L' => Wish.longed_for
    'w' => Wish.welcome
    'x' => Wish.impossible
    else => Wish.blank
  })
}

pub fn terms_of(sketches: [Str], shortest: StayLength = 2, longest: StayLength = 4) -> Terms {
  Terms {
    nights: sketches[0].size,
    lengths: Lengths { shortest, longest },
    wishes: sketches.map(painted),
  }
}

// Each run of a letter is a stay, where "A" is the first household, and "." is a free night.
pub fn divided(terms: Terms, sketch: Str) -> Division {
  var made = Division(terms), from = 0
  for to in 1..=sketch.size {
    if to < sketch.size and sketch[to] == sketch[from] { continue }
    stay = Stay { household: Int(sketch[from]) - 'A', from, to }
    if sketch[from] != '.' and not made.add(stay) { panic("the sketch breaks a rule") }
    from = to
  }

  made
}

pub fn sketch_of(made: Division) -> Text {
  var sketch = ""
  for night in 0..made.terms.nights {
    sketch.push(made.stay_on(night).map(stay => u8('A' + stay.household)) else '.')
  }

  sketch
}

pub fn settled(terms: Terms) -> Trading {
  var search = Trading(terms)
  while search.step() {}
  search
}

// A leap year of wishes that a seed decides, painted in strokes of up to `longest_stroke` nights.
pub fn drawn_year(seed: Int, households: Int, longest_stroke: Int, lengths: Lengths) -> Terms {
  var rng = random.new(seed), wishes = List<List<Wish>>()
  for _ in 0..households {
    var year = List<Wish>()
    while year.size < 366 {
      year.grow_by(rng.between(1, longest_stroke), Wish.all[rng.below(4)])
    }

    year.truncate(366)
    wishes.push(year)
  }

  Terms { nights: 366, lengths, wishes }
}

// A year in which everyone longs for Easter and for high summer, and welcomes the months round it.
// About half would welcome any night. Such wishes take far more trades than scattered ones do.
pub fn drawn_summer(seed: Int, households: Int) -> Terms {
  var rng = random.new(seed), wishes = List<List<Wish>>()
  for _ in 0..households {
    var year = List.filled(365, if rng.below(2) == 0 { Wish.welcome } else { Wish.blank })
    year[150 - rng.below(100)..220 + rng.below(100)].fill(:welcome)
    year[190 - rng.below(40)..195 + rng.below(40)].fill(:longed_for)
    year[83..87].fill(:longed_for)
    wishes.push(year)
  }

  Terms { nights: 365, lengths: Lengths { shortest: 2, longest: 10 }, wishes }
}
