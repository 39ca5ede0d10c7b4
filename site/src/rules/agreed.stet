// Agreeing stays, and releasing them. as_shown.stet says when that leaves the other stays alone.
import ./as_shown { first_terms }
import ./closed { is_closed }
import ./dates { BadDates }
import ./division { Division, Stay, Terms }
import ./plans { Plan }

// Whether a division is for a plan's wishes and house rules, has all its agreed stays, and was
// divided around no others.
pub fn is_for(made: Division, plan: Plan) -> Bool {
  Terms { ..made.terms, agreed: [] } == Terms { ..plan.terms(), agreed: [] }
    and made.has_all(plan.agreed)
    and made.terms.agreed.all(stay => plan.agreed.has(stay))
}

// Nobody is sent to the cabin while it's closed, on the calendar or at any step on the way to it.
pub proof fn nobody_comes_while_closed(plan: Plan, made: Division) {
  require made.terms == plan.terms() or made.terms == first_terms(plan)
  claim every stay in made.stays {
    every run in plan.closed {
      every night in run.from..run.to { not (stay.from <= night < stay.to) }
    }
  }
}

// Why a stay can't be agreed. A case that has a stay names the agreed one that's in the way.
pub type Objection =
  | bad_dates(BadDates)
  | too_short
  | too_long
  | closed_night(Int)
  | impossible_night(Int)
  | already_agreed
  | shares_a_night(Stay)
  | back_to_back(Stay)

fn objection_to(stay: Stay, plan: Plan) -> Objection? {
  require 0 <= stay.household < plan.households.size
  claim (result is none) == plan.terms().has_room_for(stay)

  terms = plan.terms()
  if stay.span().fault_in(plan.year) is some(fault) { return :bad_dates(fault) }
  if stay.nights() < terms.lengths.shortest { return :too_short }
  if stay.nights() > terms.lengths.longest { return :too_long }
  if terms.wishes[stay.household][stay.from..stay.to].find(:impossible) is some(at) {
    night = stay.from + at
    return if is_closed(plan.closed, night) {
      :closed_night(night)
    } else {
      :impossible_night(night)
    }
  }

  if terms.agreed.has(stay) { return :already_agreed }
  if terms.agreed.first_where(it => stay.overlaps(it)) is some(other) {
    return :shares_a_night(other)
  }

  :back_to_back(try terms.agreed.first_where(it => stay.clashes_with(it)))
}

// `shown` is the plan's calendar.
pub fn agree(edit plan: Plan, stay: Stay, shown: Division) {
  require is_for(shown, plan) and 0 <= stay.household < plan.households.size
  claim succeeds == (old plan).terms().has_room_for(stay)
  claim if fails {
    identical(plan, old plan)
  } else {
    is_permutation(plan.agreed, old plan.agreed + [stay])
  }

  claim is_same_but_for_stays(plan, old plan)

  // A stay that the calendar shows is never refused, and agreeing it moves no other.
  claim if shown.stays.has(stay) and not (old plan).agreed.has(stay) {
    succeeds and leads_to(plan, shown)
  }

  if objection_to(stay, plan) is some(objection) { fail objection }
  plan = Plan {
    ..plan,
    agreed: (plan.agreed + [stay]).sorted_by(it => it.from),
    divided_around: as_shown.after_agreeing([stay], shown),
  }
}

pub fn agree_all(edit plan: Plan, shown: Division) {
  require is_for(shown, plan)
  claim every stay: Stay { plan.agreed.has(stay) == shown.stays.has(stay) }
  claim is_same_but_for_stays(plan, old plan)
  claim identical(plan, old plan) or leads_to(plan, shown)

  if shown.stays.all(stay => plan.agreed.has(stay)) { return }
  plan = Plan {
    ..plan,
    agreed: shown.stays.sorted_by(it => it.from),
    divided_around: as_shown.after_agreeing(shown.stays, shown),
  }
}

pub fn release(edit plan: Plan, stays: [Stay]) {
  claim plan.agreed == (old plan).agreed.filter(stay => not stays.has(stay))
  claim is_same_but_for_stays(plan, old plan)

  // Nothing is left over from the stays that were once agreed.
  claim if plan.agreed.is_empty() { plan.divided_around is none }

  plan = Plan {
    ..plan,
    agreed: plan.agreed.filter(stay => not stays.has(stay)),
    divided_around: as_shown.after_releasing(stays, plan),
  }
}

// The agreed stays that a change to a plan has released. A household is known by its color, which
// it keeps when it's renamed or another is removed.
pub fn released_by(before: Plan, after: Plan) -> List<Stay> {
  claim every stay in result { before.agreed.has(stay) }
  claim every stay in before.agreed {
    result.has(stay) == not any kept in after.agreed {
      kept.from == stay.from
        and kept.to == stay.to
        and after.households[kept.household].color == before.households[stay.household].color
    }
  }

  before.agreed.filter(stay => {
    color = before.households[stay.household].color
    not after.agreed.any(
      kept => kept.from == stay.from
        and kept.to == stay.to
        and after.households[kept.household].color == color
    )
  })
}

// The search is given just what it was given for `shown`, which has every agreed stay.
spec fn leads_to(plan: Plan, shown: Division) -> Bool {
  first_terms(plan) == shown.terms and every stay in plan.agreed { shown.stays.has(stay) }
}

spec fn is_same_but_for_stays(a: Plan, b: Plan) -> Bool {
  a.cabin == b.cabin
    and a.year == b.year
    and a.lengths == b.lengths
    and a.households == b.households
    and a.closed == b.closed
}
