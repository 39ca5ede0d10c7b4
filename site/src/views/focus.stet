// Keeping the keyboard's place in Calendar.
import page
import ../state/asking
import ../state/outcome

// The calendar is taken away while the year is divided again, and the focus goes with it. This
// brings it back, to the first of these elements that's there.
pub action keep_place(ids: List<HtmlName>) {
  restart if running

  // A change that asks first isn't made until that's answered.
  if asking.proposal is not none { await until asking.proposal is none }
  if outcome.current is not none { return }
  await until outcome.current is not none
  await next_draw()
  if ids.first_where(id => page.exists(page.id_selector(id))) is some(id) { Window.focus(id) }
}
