// A night, chosen by its date.
import time { Date }
import ../rules/dates { Year, date_of, nights_in }

pub const backward_dates = "The last night can't be before the first."

// The limits make a date picker open in the right year. A form that has this field is `novalidate`,
// since the page gives its own reasons.
pub view NightField(label: Str, year: Year, edit date: Date?, ...input) {
  (earliest, latest) = (date_of(year, 0), date_of(year, nights_in(year) - 1))

  <label>{label} <input type="date" min="{earliest}" max="{latest}" value={edit @date} .../></label>
}
