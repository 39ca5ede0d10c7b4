// Dates and outcomes, put into words.
import unicode
import ../rules/closed { is_closed }
import ../rules/dates { Span, Year, date_of, written }
import ../rules/division { Division, Stay }
import ../rules/plans { Plan }

// As in "Thu 25 Mar → Mon 29 Mar", which ends on the morning after the last night.
pub fn arrival_to_departure(year: Year, stay: Stay) -> Text {
  "{written(year, stay.from, "%a %-d %b")} → {written(year, stay.to, "%a %-d %b")}"
}

// As in "25–28 Mar".
pub fn first_to_last_night(year: Year, span: Span) -> Text {
  last = written(year, span.to - 1, "%-d %b")
  if span.to == span.from + 1 { return last }
  is_one_month = date_of(year, span.from).month == date_of(year, span.to - 1).month
  written(year, span.from, if is_one_month { "%-d–" } else { "%-d %b – " }) + last
}

// As in "Ann, 25–28 Mar".
pub fn stay_name(plan: Plan, stay: Stay) -> Text {
  "{plan.households[stay.household].name}, {first_to_last_night(plan.year, stay.span())}"
}

// A line for each part of a holiday, which says who has it.
pub fn holiday_sharing(plan: Plan, made: Division, span: Span) -> List<Text> {
  var lines = List<Text>(), from = span.from
  for to in span.from + 1..=span.to {
    (stay, is_shut) = (made.stay_on(from), is_closed(plan.closed, from))
    if to < span.to and made.stay_on(to) == stay and is_closed(plan.closed, to) == is_shut {
      continue
    }

    vacant = if is_shut { "closed" } else { "free" }
    holder = if stay is some(held) { "{plan.households[held.household].name}" } else { vacant }
    note = if stay is some(held) and plan.agreed.has(held) { " (agreed)" } else { "" }
    lines.push("{first_to_last_night(plan.year, Span { from, to })}: {holder}{note}")
    from = to
  }

  lines
}

// Several households by name, as in "Ann, Bo and Cy".
pub fn names_of(plan: Plan, households: [Int]) -> Text {
  var names = households.map(household => "{plan.households[household].name}")
  last = names.pop() else return "nobody"
  if names.is_empty() { last } else { "{names.join(", ")} and {last}" }
}

// Two characters for each household, for where its name doesn't fit. Those that would have the same
// initials get their places in the plan instead, since colors don't tell them apart on every
// printer.
pub fn short_names(plan: Plan) -> List<Text> {
  all = plan.households.map(household => initials(household.name))
  List.filled_by(all.size, at => {
    is_plain = not all[at].is_empty()
      and all.count(other => unicode.equals_no_case(other.join(""), all[at].join(""))) == 1
    if is_plain { all[at].join("") } else { "{all[at].first() else ""}{at + 1}" }
  })
}

// The first letters of the first two words, or the first two letters of a single word.
fn initials(name: Str) -> List<Text> {
  words = name.words().list().map(word => letters_of(word)).filter(word => not word.is_empty())
  var letters = if words.size == 1 { copy words[0] } else { words.map(word => word[0]) }
  letters.truncate(2)
  letters
}

fn letters_of(word: Str) -> List<Text> {
  var letters = List<Text>()
  for letter in unicode.graphemes(word) {
    if letter.chars.any(it => unicode.is_letter(it)) { letters.push(letter) }
  }

  letters
}
