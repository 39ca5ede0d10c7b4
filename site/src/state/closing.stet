// Closing and reopening nights, each as one step.
import ../rules/dates { Span }
import ./changing { Attempt, change }

pub fn close(nights: Span) -> Attempt { change(plan => plan.close(nights)) }

pub fn reopen(run: Span) { change(plan => plan.reopen(run)) }
