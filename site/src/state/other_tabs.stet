// A tab that has missed what another one saved. What was meant for the older plan can't be done to
// the newer one, in which the same row may be another household.
import widgets/toasts
import ./family

pub type Finding = was_current | was_behind

// Loads the latest plan, and says whether the page was already showing it.
pub fn catch_up() -> Finding {
  shown = copy family.plan
  family.read_again()
  if family.plan == shown { :was_current } else { :was_behind }
}

pub fn ask_to_try_again() {
  toasts.show("The plan had been changed in another tab. This is the latest, so try that again.")
}
