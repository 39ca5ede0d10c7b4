// The family's plan, as it's kept in the browser. changing.stet is the way to change it.
import locale
import storage
import ../rules/dates { Year }
import ../rules/example { example_plan }
import ../rules/plans { Plan }
import ./earlier_version
import ./history

// From September on, a family is more likely to be planning next year than this one.
fn year_to_plan() -> Year {
  today = locale.local_date(Clock.now()) else return 2027
  Year((today.year + (if today.month >= 9 { 1 } else { 0 })).clamp(2000, 2999))
}

var usual_year = year_to_plan()

// `:unsent` is the area that outlasts a crash.
live saved = storage.slot(
  "plan",
  earlier_version.plan else example_plan(@usual_year),
  area: :unsent,
  // After another tab has saved, Undo here would erase that tab's work.
  on.outside_change: history.forget(),
)

pub live plan: Plan = @saved.value

pub live is_unreadable =
  @saved.is_unreadable or (@saved.found is none and earlier_version.is_unreadable)

// This only saves. It makes no step of Undo, and doesn't look at what other tabs have done.
pub fn save(next: Plan) { @saved.set(next) }

// A tab that the browser had frozen hasn't heard what the others saved meanwhile.
pub fn read_again() { @saved.read_again() }
