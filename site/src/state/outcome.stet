// The division that follows from the plan. It's worked out again whenever the wishes or the rules
// change, a little at a time, so that painting stays smooth.
import ../rules/division { Division }
import ../rules/envy { Valuation, valuations }
import ../rules/trading { Step, Trading }
import ./family

pub data Outcome { made: Division, seen: List<Valuation>, steps: List<Step> }

const work_between_pauses = 12ms

live terms = family.plan.terms()

var latest: Outcome? = none

// This is none until it has caught up, so that nobody sees or prints a calendar for other wishes.
pub live current: Outcome? = if @latest?.made.terms == @terms { @latest } else { none }

task divide {
  restart on @terms

  var search = Trading(@terms)
  var paused_at = Clock.monotonic()
  while search.step() {
    if Clock.monotonic() - paused_at < work_between_pauses { continue }
    await sleep(1ms)
    paused_at = Clock.monotonic()
  }

  @latest = Outcome { made: search.made, seen: valuations(search.made), steps: search.steps }
}
