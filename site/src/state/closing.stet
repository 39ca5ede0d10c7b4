// Closing and reopening nights, each as one step.
import ../rules/dates { Span }
import ./family

// Returns false if this tab was behind.
pub fn close(nights: Span) -> Bool { family.change(plan => plan.close(nights)) }

pub fn reopen(run: Span) { family.change(plan => plan.reopen(run)) }
