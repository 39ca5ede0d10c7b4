// Earlier versions of the page saved in `:local`. That plan stands in until the first change.
import json
import ../rules/plans { Plan }

var text = Storage.get(:local, "plan")

pub live plan: Plan? = json.try_decode<Plan>(@text else "")
pub live is_unreadable = @text is not none and @plan is none
