// Typing the cabin's name. It's saved at every key, so that a reload can't lose it, and becomes one
// step of Undo when the typing ends.
import widgets/toasts
import ../rules/plans { Name, Plan, name_from }
import ./family
import ./history
import ./other_tabs

// If this tab turns out to have been behind, the rest of that typing isn't saved.
data Renaming { before: Name, typed: Text, was_behind: Bool }

fn Renaming.name(self) -> Name {
  if @was_behind { return @before }
  name_from(@typed) catch _ { @before }
}

var under_way: Renaming? = none

pub live as_typed: Text = @under_way?.typed else "{family.plan.cabin}"

// The name from before the typing began, unless another tab has given the cabin one since.
pub live name_before: Name = if @under_way is some(begun) and begun.name() == family.plan.cabin {
  begun.before
} else {
  family.plan.cabin
}

// Puts what has been typed into the latest plan, and returns how the renaming then stands.
fn save_typing(typed: Str) -> Renaming {
  was_behind = other_tabs.catch_up() == :was_behind or (@under_way?.was_behind else false)
  now = Renaming { before: @name_before, typed, was_behind }
  if now.name() != family.plan.cabin { family.save(Plan { ..family.plan, cabin: now.name() }) }
  now
}

pub fn type_name(typed: Str) { @under_way = save_typing(typed) }

pub fn finish() {
  typed = copy @under_way?.typed else return

  // It's saved once more, since another tab may have saved since the last key.
  ended = save_typing(typed)
  @under_way = none
  if ended.was_behind {
    other_tabs.ask_to_try_again()
    return
  }

  _ = name_from(ended.typed) catch e { toasts.show(e.message, kind: :error) }
  if ended.before != family.plan.cabin {
    history.record(Plan { ..family.plan, cabin: ended.before })
  }
}
