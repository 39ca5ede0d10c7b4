// The search for a fair division. Households pick free stays, the worst off first, and when there's
// nothing left to pick they trade. Nothing here is random, so the same wishes always give the same
// calendar. It lets in as many households as could come. Beyond that it's a local search, which may
// stop short of the fairest division that there is. The agreed stays are there from the start.
import ./division { Division, Stay, Terms, leaves_out_fewest }
import ./envy { valuations }
import ./fairness { Move, is_fairer, lots, traded }
import ./offers { Market, Offer }
import ./bargains { best_bargain }
import ./room { make_room }
import ./swaps { best_swap, has_no_swap_left, is_swap }

// Eight households that all want the summer can need over 200 trades. The limit is for wishes that
// would go on for minutes, gaining crumbs.
pub const most_trades = 300

// The stays and each household's points are as they stood after the moves.
pub data Step { moves: List<Move>, stays: List<Stay>, points: List<Int> }

pub type StepKind =
  | agreed_stays  // They're set down first, with no moves.
  | pick          // It takes nothing from anyone else.
  | swap          // Two households exchange one whole stay each. It counts as a trade.
  | other_trade

pub fn Step.kind(self) -> StepKind {
  if @moves.is_empty() { return :agreed_stays }
  if is_swap(@moves) { return :swap }
  if @is_trade() { :other_trade } else { :pick }
}

pub fn Step.is_trade(self) -> Bool { @moves.any(move => not move.is_pick()) }

pub type Trading { pub readonly made: Division, pub readonly steps: List<Step> }

pub fn Trading.new(take terms: Terms) -> Trading {
  claim result.made.terms == terms and (result.steps.last()?.stays else []) == result.made.stays

  made = Division(terms)
  Trading { made, steps: if made.stays.is_empty() { [] } else { [step_to(made, [])] } }
}

fn step_to(made: Division, take moves: List<Move>) -> Step {
  Step { moves, stays: made.stays, points: valuations(made).map(seen => seen.own) }
}

pub fn Trading.may_trade(self) -> Bool { @steps.count(it => it.is_trade()) < most_trades }

// Makes one pick or trade, and returns false if there's none that helps. That has to happen in the
// end, since each division is fairer than all of those before it.
pub fn Trading.step(edit self) -> Bool {
  claim @made.terms == old @made.terms
  claim if result { is_fairer(lots(@made), lots(old @made)) } else { identical(self, old self) }

  // The search doesn't end until it leaves out as few households as any division could.
  claim if not result { leaves_out_fewest(@made) }

  // Nor does it end while two households could swap stays, unless the trades have run out.
  claim if not result and @may_trade() { has_no_swap_left(@made) }

  // The replay ends with the stays that are on the calendar.
  claim if result {
    @steps.size == old @steps.size + 1 and @steps.last()?.stays == @made.stays
  }

  moves = next_moves(@made, @may_trade()) else return false
  @made = traded(@made, moves) else panic("the search proposed a trade that isn't allowed")
  @steps.push(step_to(@made, moves))
  true
}

fn next_moves(made: Division, may_trade: Bool) -> List<Move>? {
  claim if result is none { leaves_out_fewest(made) }
  claim if result is none and may_trade { has_no_swap_left(made) }

  market = Market(made)
  queue = worst_off_first(made)
  var offered = List<Offer>()
  for household in queue {
    own = market.offers_to(household)
    if best_pick(own) is some(pick) { return [pick.move] }
    offered.append(own)
  }

  bargain = if may_trade { best_trade(made, offered, queue) } else { none }

  // Letting a household in comes before any other trade, and the limit doesn't stop it. A bargain
  // that does so is preferred, since it has weighed what everyone loses.
  if bargain is some(moves) and lets_someone_in(made, moves) { return moves }
  if make_room(made) is some(moves) { return moves }

  // A swap comes last, so a calendar that would end with none left doesn't depend on them.
  if bargain is none and may_trade { best_swap(made) } else { bargain }
}

// A household that can make no other trade may push a row of stays along, before those behind it in
// the queue have their turn. That's slow to try, so it's kept for those who need it most: the worst
// off of the households that are served, and any that has no second stay to bargain with.
fn best_trade(made: Division, offered: [Offer], queue: [Int]) -> List<Move>? {
  bargain = best_bargain(made, offered, queue)
  worst = queue.first_where(household => made.serves(household))
  market = Market(made, may_push: true)
  for household in queue {
    if bargain?.first()?.taken.household == household { break }
    to_bargain_with = made.stays_of(household).count(stay => not made.terms.agreed.has(stay))
    if household != worst and to_bargain_with > 1 { continue }
    if best_bargain(made, market.offers_to(household), queue) is some(push) { return push }
  }

  bargain
}

fn lets_someone_in(made: Division, moves: [Move]) -> Bool {
  traded(made, moves) is some(after) and after.households_served() > made.households_served()
}

fn worst_off_first(made: Division) -> List<Int> {
  standing = lots(made)
  List.filled_by(standing.size, household => Int(household)).sorted_by(it => standing[it])
}

fn best_pick(offered: [Offer]) -> Offer? {
  offered
    .filter(offer => offer.move.is_pick())
    .min_by(offer => (-offer.gain(), offer.move.taken.nights()))
}
