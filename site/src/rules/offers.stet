// The stays that a household could take next, and what each would gain or cost everyone.
import ./division { Division, Stay, Terms }
import ./fairness { Move }
import ./wishes { Wish }

// `gains` has the change to each household's share, by the weight of its own wishes.
pub data Offer { move: Move, gains: List<Int> }

pub fn Offer.taker(self) -> Int { @move.taken.household }

pub fn Offer.gain(self) -> Int { @gains[@taker()] }

// A division, laid out so that thousands of offers can be priced quickly. `weight_before[h][n]` is
// the weight of household h's wishes for all the nights before n. With `may_push`, a stay that has
// to move over pushes the next one along. Without it, that stay is lost. Its `terms` are those for
// the rest of the year, so no offer disturbs an agreed stay.
pub type Market {
  terms: Terms,
  stay_on: List<Stay?>,
  weight_before: List<List<Int>>,
  may_push: Bool,
}

pub fn Market.new(made: Division, may_push: Bool = false) -> Market {
  Market {
    may_push,
    terms: rest_of_year(made.terms),
    stay_on: List.filled_by(made.terms.nights, night => made.stay_on(night)),
    weight_before: made.terms.wishes.map(painted => running_weights(painted)),
  }
}

// To any other stay, an agreed one's nights are as good as impossible. To its own household, so is
// the night on either side.
fn rest_of_year(terms: Terms) -> Terms {
  var wishes = copy terms.wishes
  for stay in terms.agreed {
    for edit painted in wishes { painted[stay.from..stay.to].fill(:impossible) }
    wishes[stay.household][max(stay.from - 1, 0)..min(stay.to + 1, terms.nights)].fill(:impossible)
  }

  Terms { ..terms, wishes, agreed: [] }
}

fn running_weights(painted: [Wish]) -> List<Int> {
  var sums: List<Int> = [0]
  for night, wish in painted { sums.push(sums[night] + wish.weight) }
  sums
}

// Every sensible stay that would leave a household better off. A shortest one may be anywhere,
// since it can wedge two others apart. To keep the longer ones few, each begins or ends at an edge.
pub fn Market.offers_to(self, household: Int) -> List<Offer> {
  edges = List.filled_by(@terms.nights + 1, night => @is_edge(household, night))
  var found = List<Offer>()
  for from in 0..@terms.nights {
    for to in from + @terms.lengths.shortest..=@latest_end(household, from) {
      if to - from > @terms.lengths.shortest and not edges[from] and not edges[to] { continue }
      taken = Stay { household, from, to }
      if @weight(taken) == 0 or @trimmed(taken) != taken { continue }
      offer = @offer(taken)
      if offer.gain() > 0 { found.push(offer) }
    }
  }

  found
}

// Whether something changes on this morning, in a household's wishes or in who could be there.
fn Market.is_edge(self, household: Int, night: Int) -> Bool {
  if night == 0 or night == @terms.nights { return true }
  painted = @terms.wishes[household]
  painted[night] != painted[night - 1]
    or @stay_on[night] != @stay_on[night - 1]
    or @has(household, night - 2)
    or @has(household, night + 1)
}

fn Market.has(self, household: Int, night: Int) -> Bool {
  0 <= night < @terms.nights and @stay_on[night]?.household == household
}

// A stay stops short of an impossible night. It also has no more blank nights than the shortest
// stay could need, so that two weekends don't bring the week between them.
fn Market.latest_end(self, household: Int, from: Int) -> Int {
  limit = min(from + @terms.lengths.longest, @terms.nights)
  var blanks = 0
  for night in from..limit {
    wish = @terms.wishes[household][night]
    if wish == :blank { blanks += 1 }
    if wish == :impossible or blanks == @terms.lengths.shortest { return night }
  }

  limit
}

pub fn Market.offer(self, taken: Stay) -> Offer {
  // In a browser, adding to these is several times faster than adding to the lists in a Move.
  var gone = List<Stay>(), kept = List<Stay>()
  for night in max(taken.from - 1, 0)..min(taken.to + 1, @terms.nights) {
    stay = @stay_on[night] else continue
    if stay.clashes_with(taken) and not gone.has(stay) {
      @make_way(edit gone, edit kept, stay, taken)
    }
  }

  var gains = List.filled(@terms.wishes.size, 0)
  gains[taken.household] += @weight(taken)
  for stay in kept { gains[stay.household] += @weight(stay) }
  for stay in gone { gains[stay.household] -= @weight(stay) }
  Offer { move: Move { taken, gone, kept }, gains }
}

// Adds to `gone` and `kept` that `stay` makes way for `comer`, and keeps what it can on either
// side.
fn Market.make_way(self, edit gone: List<Stay>, edit kept: List<Stay>, stay: Stay, comer: Stay) {
  gone.push(stay)
  gap = if stay.household == comer.household { 1 } else { 0 }
  if @part_before(stay, comer.from - gap) is some(part) {
    @salvage(edit gone, edit kept, part, stay)
  }

  if @part_after(stay, comer.to + gap) is some(part) { @salvage(edit gone, edit kept, part, stay) }
}

// What's left of a stay that has to end by `to`. If that's too short, it begins earlier.
fn Market.part_before(self, stay: Stay, to: Int) -> Stay? {
  if to <= stay.from { return none }
  Stay { ..stay, from: min(stay.from, to - @terms.lengths.shortest), to }
}

// What's left of a stay that can't begin until `from`. If that's too short, it ends later.
fn Market.part_after(self, stay: Stay, from: Int) -> Stay? {
  if from >= stay.to { return none }
  Stay { ..stay, from, to: max(stay.to, from + @terms.lengths.shortest) }
}

// Keeps `part`, unless it isn't worth having or has no room where it reaches past `whole`. It
// reaches past by less than a shortest stay, so only one other can be in its way.
fn Market.salvage(self, edit gone: List<Stay>, edit kept: List<Stay>, part: Stay, whole: Stay) {
  if not @terms.allows(part) or @weight(part) == 0 { return }
  for night in max(part.from - 1, 0)..min(part.to + 1, @terms.nights) {
    if whole.covers(night) { continue }
    other = @stay_on[night] else continue
    if not other.clashes_with(part) { continue }
    if not @may_push { return }
    @make_way(edit gone, edit kept, other, part)
    break
  }

  kept.push(@trimmed(part))
}

// The stay without the blank nights at its ends, as far as it can spare them.
fn Market.trimmed(self, stay: Stay) -> Stay {
  painted = @terms.wishes[stay.household]
  var from = stay.from, to = stay.to
  while to - from > @terms.lengths.shortest and painted[from] == :blank { from += 1 }
  while to - from > @terms.lengths.shortest and painted[to - 1] == :blank { to -= 1 }
  Stay { ..stay, from, to }
}

fn Market.weight(self, stay: Stay) -> Int {
  @weight_before[stay.household][stay.to] - @weight_before[stay.household][stay.from]
}
