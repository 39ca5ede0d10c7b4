// A dialog that asks for a first and a last night, and says why if they're refused.
import time { Date }
import widgets/dialog
import ../rules/dates { BadDates, Span, Year, date_of, night_on, nights_in }

// `use_nights` is given the nights, or none if a date is missing. They may be backward or outside
// the year. It returns its reason if it refuses them. `children` go above the dates, and
// `autofocus` puts the focus in the first night.
pub view NightsDialog(
  title: Str,
  button: Str,
  year: Year,
  autofocus: Bool = false,
  use_nights: later nonblocking fn(Span?) -> Text?,
  children: view(),
  on.close,
) {
  var first: Date? = none
  var last: Date? = none
  var refusal: Text? = none

  fn submit() {
    if use_nights(nights_between(year, @first, @last)) is some(why) { @refusal = why }
  }

  <dialog.Dialog aria-label={title} on.close={on.close()}>
    // The page gives its own reasons, and not the browser's.
    <form novalidate on.submit={submit()}>
      <h2>{title}</h2>
      children()
      <NightField label="First night" year={year} date={edit @first} autofocus={autofocus}/>
      <NightField label="Last night" year={year} date={edit @last}/>
      if @refusal is some(why) { <p class="danger" role="alert">{why}</p> }
      <footer>
        <button type="button" on.click={on.close()}>"Cancel"</button>
        <button class="primary">{button}</button>
      </footer>
    </form>
  </dialog.Dialog>
}

fn nights_between(year: Year, first: Date?, last: Date?) -> Span? {
  Span { from: night_on(year, try first), to: night_on(year, try last) + 1 }
}

// `nights` is what the dialog calls them, as in "a stay's nights".
pub fn reason_for(bad_dates: BadDates, year: Year, nights: Str) -> Text {
  match bad_dates {
    :backward => "The last night can't be before the first."
    :outside_the_year => "All of {nights} have to be in {year}."
  }
}

// The limits make a date picker open in the right year.
view NightField(label: Str, year: Year, edit date: Date?, ...input) {
  (earliest, latest) = (date_of(year, 0), date_of(year, nights_in(year) - 1))

  <label>{label} <input type="date" min="{earliest}" max="{latest}" value={edit @date} .../></label>
}
