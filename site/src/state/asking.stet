// The question that's asked before a change releases agreed stays.
import ../rules/plans { Plan }
import ./family
import ./other_tabs
import ./steps

// A change that waits to hear whether it may be made.
pub data Proposal { before: Plan, after: Plan, notice: Text? }

pub var proposal: Proposal? = none

pub fn propose(after: Plan, notice: Text?) {
  @proposal = Proposal { before: family.plan, after, notice }
}

pub fn accept() {
  accepted = @proposal.take() else return
  if steps.begin() == :was_behind { return }

  // This tab may have heard of another's change while the question was open.
  if family.plan == accepted.before {
    steps.finish(accepted.after, notice: accepted.notice)
  } else {
    other_tabs.ask_to_try_again()
  }
}

pub fn cancel() { @proposal = none }
