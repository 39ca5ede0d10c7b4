// The division that follows from the plan. It's worked out again whenever the wishes or the rules
// change, a little at a time, so that painting stays smooth.
import ../rules/division { Division }
import ../rules/envy { Valuation, valuations }
import ../rules/trading { Step, Trading }
import ./family

pub data Outcome { made: Division, seen: List<Valuation>, steps: List<Step> }

// Says when the search has kept the page busy for long enough. It's a port because a test's clock
// stands still while the page works, so that no test would otherwise see a division under way.
pub port Pace {
  should_pause(worked: Duration) -> Bool
}

pub data EveryFrame {}

pub EveryFrame is Pace {
  fn should_pause(self, worked: Duration) -> Bool { worked >= 12ms }
}

live terms = family.plan.terms()

var latest: Outcome? = none

// This is none until it has caught up, so that nobody sees or prints a calendar for other wishes.
pub live current: Outcome? = if @latest?.made.terms == @terms { @latest } else { none }

task divide {
  restart on @terms

  var search = Trading(@terms)
  var paused_at = Clock.monotonic()
  while search.step() {
    if not Pace.should_pause(Clock.monotonic() - paused_at) { continue }
    await sleep(1ms)
    paused_at = Clock.monotonic()
  }

  @latest = Outcome { made: search.made, seen: valuations(search.made), steps: search.steps }
}
