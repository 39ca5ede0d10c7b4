// The plans that Undo and Redo can go to.
import extra/undo
import ../rules/plans { Plan }

var steps = undo.History<Plan>.new(max_steps: 200)

pub live can_undo = @steps.can_undo()
pub live can_redo = @steps.can_redo()

pub fn record(before: Plan) { @steps.record(before) }

pub fn forget() { @steps.clear() }

// Each of these returns false if there's no step to take.
pub fn go_back(edit plan: Plan) -> Bool { @steps.undo(edit plan) }

pub fn go_forward(edit plan: Plan) -> Bool { @steps.redo(edit plan) }
