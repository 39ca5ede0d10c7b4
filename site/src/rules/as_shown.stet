// Why a stay that's agreed just as the calendar shows it moves no other.
//
// The search is local, so if it began with one of its own stays in place, it would end somewhere
// else. Such a stay is therefore kept from the search, which is given what it was given before, and
// so ends on the same calendar, in any browser.
//
// A plan's `divided_around` remembers what that was: the agreed stays that the calendar had been
// divided around, which may be an empty list. When it's none, the search begins with all the agreed
// stays. The four `after_` functions say what each change does to it. Renaming or adding a
// household leaves it alone, since neither changes the calendar.
//
// The search may still end without one of the other agreed stays, which `step_toward` puts right.
import ./division { Division, Stay, Terms, leaves_out_fewest, without_household }
import ./plans { Plan }
import ./swaps { has_no_swap_left }
import ./trading { Trading }

// Agreeing stays that the calendar has keeps what it was divided around. Any other stay changes the
// calendar anyway, so there's nothing to keep.
pub fn after_agreeing(stays: [Stay], shown: Division) -> List<Stay>? {
  if shown.has_all(stays) { shown.terms.agreed } else { none }
}

pub fn after_releasing(stays: [Stay], plan: Plan) -> List<Stay>? {
  around = try plan.divided_around

  // The search mustn't be given a stay that's no longer agreed.
  if around.any(stay => stays.has(stay)) { return none }

  // No stay that was agreed as shown is left, so the plan is to be as if none had ever been.
  if plan.agreed.all(stay => stays.has(stay) or around.has(stay)) { return none }
  around
}

// Other wishes, house rules or closed nights give another calendar, so there's nothing to keep. A
// change that doesn't count, such as painting a closed night, leaves the calendar as it is.
pub fn after_revising(plan: Plan, revised: Terms) -> List<Stay>? {
  if revised == plan.terms() { plan.divided_around } else { none }
}

// It's kept, since removing a household that wanted nothing and had no stay changes no calendar.
// After any other, the search may miss an agreed stay, and then begins again.
pub fn after_removing(household: Int, plan: Plan) -> List<Stay>? {
  plan.divided_around.map(stays => without_household(stays, household))
}

// The search sets these stays down for good, and relies on their keeping the rules. So no link or
// saved plan may have one here that isn't agreed, or have one twice.
pub fn has_only_agreed_stays(divided_around: List<Stay>?, agreed: [Stay]) -> Bool {
  around = divided_around else return true
  around.all(stay => agreed.has(stay) and around.count(it => it == stay) == 1)
}

// What the search for a plan's calendar begins with.
pub fn first_terms(plan: Plan) -> Terms {
  Terms { ..plan.terms(), agreed: plan.divided_around else plan.agreed }
}

// A step of a search that began with a plan's first terms, where `terms` has all its agreed stays.
// If the search ends without one of those, it begins again with them all. That can happen once a
// household is removed, or in a plan from a version of the page that searched differently.
pub fn step_toward(edit search: Trading, terms: Terms) -> Bool {
  claim search.made.terms == old search.made.terms or search.made.terms == terms
  claim if not result { leaves_out_fewest(search.made) }
  claim if not result and search.may_trade() { has_no_swap_left(search.made) }
  claim if not result {
    every stay in terms.agreed { search.made.stays.has(stay) }
  }

  // A search that has arrived at them all is never begun again.
  claim if (old search.made).has_all(terms.agreed) { search.made.terms == old search.made.terms }

  if search.step() { return true }
  if search.made.has_all(terms.agreed) { return false }
  search = Trading(terms)
  true
}

// Whether a search from `first` toward `terms` would end on `made`, as one from `earlier_first`
// did. It needn't be run then, which is why agreeing a stay as it's shown takes no wait.
pub fn would_end_on(made: Division, earlier_first: Terms, first: Terms, terms: Terms) -> Bool {
  if first != earlier_first { return false }

  // It would be divided around all the agreed stays again, or else arrive at them all unaided.
  made.terms == terms or (made.terms == first and made.has_all(terms.agreed))
}
