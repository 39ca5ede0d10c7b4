// The family's plan, which is kept in the browser, and the steps that Undo can take back.
import json
import locale
import storage
import extra/undo
import widgets/toasts
import ../rules/agreed { released_by }
import ../rules/dates { Year }
import ../rules/example { example_cabin, example_plan }
import ../rules/plans { Color, Name, Plan, name_from }

// From September on, a family is more likely to be planning next year than this one.
fn year_to_plan() -> Year {
  today = locale.local_date(Clock.now()) else return 2027
  Year((today.year + (if today.month >= 9 { 1 } else { 0 })).clamp(2000, 2999))
}

var usual_year = year_to_plan()

var history = undo.History<Plan>.new(max_steps: 200)

// Earlier versions of the page saved in `:local`. That plan stands in until the first change.
var earlier_text = Storage.get(:local, "plan")
live earlier: Plan? = json.try_decode<Plan>(@earlier_text else "")

// `:unsent` is the area that outlasts a crash.
live saved = storage.slot(
  "plan",
  @earlier else example_plan(@usual_year),
  area: :unsent,
  // After another tab has saved, Undo here would erase that tab's work.
  on.outside_change: @history.clear(),
)

pub live plan: Plan = @saved.value

pub live is_unreadable =
  @saved.is_unreadable or (@saved.found is none and @earlier_text is not none and @earlier is none)

pub live is_example = @cabin_before == example_cabin
pub live is_untouched = @is_example and @plan == example_plan(@plan.year)
pub live can_undo = @history.can_undo()
pub live can_redo = @history.can_redo()

// The household that's painting is kept by its color, which stays the same when others come and go.
var chosen_color = Color.lake
pub live chosen: Int = @plan.households.find_where(it => it.color == @chosen_color) else 0

pub fn choose(household: Int) { @chosen_color = @plan.households[household].color }

// A tab that the browser had frozen hasn't heard what the others saved meanwhile.
pub fn catch_up() { @saved.read_again() }

fn finds_a_newer_plan() -> Bool {
  shown = copy @plan
  catch_up()
  @plan != shown
}

const try_again = "The plan had been changed in another tab. This is the latest, so try that again."

// Returns false if the page was showing an older plan than the saved one. What was meant for that
// plan can't be done to the newer one, in which the same row may be another household.
fn begin_step() -> Bool {
  if finds_a_newer_plan() {
    toasts.show(try_again)
    return false
  }

  // A name that's still being typed is a step of its own.
  finish_renaming()
  true
}

// A change that would release agreed stays, and that waits to hear whether it may.
pub data Proposal { before: Plan, after: Plan, notice: Text? }

pub var proposal: Proposal? = none

// Makes a change as one step, saves it and shows the notice, or asks first if it would release an
// agreed stay. If it fails, nothing changes. Returns false if it was dropped because this tab was
// behind.
pub fn change<E>(make_change: fn(edit Plan) fails E, notice: Text? = none) -> ignorable Bool
    fails E {
  if not begin_step() { return false }
  var next = copy @plan
  make_change(edit next)
  if released_by(@plan, next).is_empty() {
    save_step(next, notice)
  } else {
    @proposal = Proposal { before: @plan, after: next, notice }
  }

  true
}

pub fn accept_proposal() {
  accepted = @proposal.take() else return
  if not begin_step() { return }
  if @plan == accepted.before {
    save_step(accepted.after, accepted.notice)
  } else {
    toasts.show(try_again)
  }
}

pub fn drop_proposal() { @proposal = none }

// This asks nothing, since whoever chooses another plan has chosen its agreed stays.
pub fn replace_with(other: Plan) -> ignorable Bool {
  if not begin_step() { return false }
  save_step(other, none)
  true
}

fn save_step(next: Plan, notice: Text?) {
  if next == @plan { return }
  @history.record(@plan)
  @saved.set(next)
  if notice is some(words) { toasts.show(words) }
}

pub fn step_back() {
  if not begin_step() { return }
  var next = copy @plan
  if @history.undo(edit next) { @saved.set(next) }
}

pub fn step_forward() {
  if not begin_step() { return }
  var next = copy @plan
  if @history.redo(edit next) { @saved.set(next) }
}

// The cabin's name is saved at every key, so that a reload can't lose it, and becomes one step when
// the typing ends. If this tab turns out to have been behind, the rest of that typing isn't saved.
data Renaming { before: Name, typed: Text, was_behind: Bool }

fn Renaming.name(self) -> Name {
  if @was_behind { return @before }
  name_from(@typed) catch _ { @before }
}

var renaming: Renaming? = none

pub live cabin_as_typed: Text = @renaming?.typed else "{@plan.cabin}"

// The name from before the typing began, unless another tab has given the cabin one since.
live cabin_before: Name = if @renaming is some(renaming) and renaming.name() == @plan.cabin {
  renaming.before
} else {
  @plan.cabin
}

pub fn type_cabin(typed: Str) {
  was_behind = finds_a_newer_plan() or (@renaming?.was_behind else false)
  now = Renaming { before: @cabin_before, typed, was_behind }
  if now.name() != @plan.cabin { @saved.set(Plan { ..@plan, cabin: now.name() }) }
  @renaming = now
}

pub fn finish_renaming() {
  // Another tab may have saved since the last key.
  type_cabin(copy @renaming?.typed else return)
  ended = @renaming.take() else return
  if ended.was_behind {
    toasts.show(try_again)
    return
  }

  _ = name_from(ended.typed) catch e { toasts.show(e.message, kind: :error) }
  if ended.before != @plan.cabin { @history.record(Plan { ..@plan, cabin: ended.before }) }
}
