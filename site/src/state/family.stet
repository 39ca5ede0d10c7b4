// The family's plan, which is kept in the browser.
import locale
import storage
import ../rules/dates { Year }
import ../rules/example { example_plan }
import ../rules/plans { Plan }

// From September on, a family is more likely to be planning next year than this one.
fn year_to_plan() -> Year {
  today = locale.local_date(Clock.now()) else return 2027
  Year((today.year + (if today.month >= 9 { 1 } else { 0 })).clamp(2000, 2999))
}

pub var usual_year = year_to_plan()

live saved = storage.slot("plan", example_plan(@usual_year))

pub live plan: Plan = @saved.value
