// The division that follows from the plan. It's worked out again whenever the wishes or the rules
// change, or the stays that it's divided around, a little at a time, so that painting stays smooth.
import ../rules/as_shown
import ../rules/division { Division, Terms }
import ../rules/envy { Valuation, valuations }
import ../rules/trading { Step, Trading }
import ./family

pub data Outcome { first_terms: Terms, made: Division, seen: List<Valuation>, steps: List<Step> }

// Says when the search has kept the page busy for long enough. It's a port because a test's clock
// stands still while the page works, so that no test would otherwise see a division under way.
pub port Pace {
  should_pause(worked: Duration) -> Bool
}

pub data EveryFrame {}

pub EveryFrame is Pace {
  fn should_pause(self, worked: Duration) -> Bool { worked >= 12ms }
}

live terms = family.plan.terms()
live first_terms = as_shown.first_terms(family.plan)

var latest: Outcome? = none

// This is none until it has caught up, so that nobody sees or prints a calendar for other wishes.
pub live current: Outcome? = if @is_up_to_date { @latest } else { none }

live is_up_to_date = @latest is some(found)
  and as_shown.would_end_on(found.made, found.first_terms, @first_terms, @terms)

task divide {
  restart on @terms, @first_terms

  if @is_up_to_date { return }
  var search = Trading(@first_terms)
  var paused_at = Clock.monotonic()
  while as_shown.step_toward(edit search, @terms) {
    if not Pace.should_pause(Clock.monotonic() - paused_at) { continue }
    await sleep(1ms)
    paused_at = Clock.monotonic()
  }

  @latest = Outcome {
    first_terms: @first_terms,
    made: search.made,
    seen: valuations(search.made),
    steps: search.steps,
  }
}
