// What each step of Undo goes through, and Undo and Redo themselves.
import widgets/toasts
import ../rules/plans { Plan }
import ./family
import ./history
import ./other_tabs
import ./renaming

// Makes ready for a step. If this tab was behind, it says so, and the step has to be dropped.
pub fn begin() -> other_tabs.Finding {
  finding = other_tabs.catch_up()
  match finding {
    :was_behind => other_tabs.ask_to_try_again()

    // A name that's still being typed is a step of its own.
    :was_current => renaming.finish()
  }

  finding
}

// Ends a step that has begun. One that changes nothing isn't a step, and shows no notice.
pub fn finish(next: Plan, notice: Text? = none) {
  if next == family.plan { return }
  history.record(family.plan)
  family.save(next)
  if notice is some(words) { toasts.show(words) }
}

pub fn undo() {
  if begin() == :was_behind { return }
  var next = copy family.plan
  if history.go_back(edit next) { family.save(next) }
}

pub fn redo() {
  if begin() == :was_behind { return }
  var next = copy family.plan
  if history.go_forward(edit next) { family.save(next) }
}
