// Agreeing and releasing stays, each as one step.
import ../rules/agreed
import ../rules/division { Division, Stay }
import ./changing { Attempt, change, save_unasked }
import ./family

// `shown` is the calendar on the screen.
pub fn agree(stay: Stay, shown: Division) -> ignorable Attempt {
  change(plan => agreed.agree(edit plan, stay, shown))
}

pub fn agree_all(shown: Division) { change(plan => agreed.agree_all(edit plan, shown)) }

pub fn release(stays: [Stay]) {
  var next = copy family.plan
  agreed.release(edit next, stays)
  save_unasked(next)
}
