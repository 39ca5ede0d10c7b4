// Agreeing and releasing stays, each as one step.
import ../rules/agreed
import ../rules/division { Division, Stay }
import ./family

// `shown` is the calendar on the screen. Returns false if this tab was behind.
pub fn agree(stay: Stay, shown: Division) -> ignorable Bool {
  family.change(plan => agreed.agree(edit plan, stay, shown))
}

pub fn agree_all(shown: Division) { family.change(plan => agreed.agree_all(edit plan, shown)) }

pub fn release(stays: [Stay]) {
  var next = copy family.plan
  agreed.release(edit next, stays)
  family.replace_with(next)
}
