// The ways to change the plan, each of which is one step of Undo.
import ../rules/agreed { released_by }
import ../rules/plans { Plan }
import ./asking
import ./family
import ./steps

// What came of a change. One that's `asked` about waits for the answer. One is `dropped` if this
// tab was behind, and a dialog then stays open for a second try.
pub type Attempt = made | asked | dropped

// Asks first if the change would release an agreed stay. The notice is shown once it's made. If it
// fails, nothing changes.
pub fn change<E>(make_change: fn(edit Plan) fails E, notice: Text? = none) -> ignorable Attempt
    fails E {
  if steps.begin() == :was_behind { return :dropped }
  var next = copy family.plan
  make_change(edit next)
  if not released_by(family.plan, next).is_empty() {
    asking.propose(next, notice)
    return :asked
  }

  steps.finish(next, notice: notice)
  :made
}

// For when someone has just chosen which stays are to be agreed, so that there's nothing to ask:
// by releasing some, or by taking another plan with its own.
pub fn save_unasked(next: Plan) -> ignorable Attempt {
  if steps.begin() == :was_behind { return :dropped }
  steps.finish(next)
  :made
}
