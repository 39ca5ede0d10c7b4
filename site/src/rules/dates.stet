// The nights of a year, numbered from 0. A night has the date of its evening.
import json { Json }
import time { Date }
import zone

pub type Year = Int where 2000 <= it <= 2999, "Choose a year from 2000 to 2999."

// The nights from `from` up to, but not including, `to`.
pub data Span { from: Int, to: Int }
pub Span is Json

pub fn Span.covers(self, night: Int) -> Bool { @from <= night < @to }

// The nights from one to the other and both of them, whichever comes first.
pub fn Span.between(a: Int, b: Int) -> Span { Span { from: min(a, b), to: max(a, b) + 1 } }

// Why a first and a last night can't be used.
pub type BadDates = backward | outside_the_year

// Dates that are both backward and outside the year count as backward.
pub fn Span.fault_in(self, year: Year) -> BadDates? {
  if @to <= @from { return :backward }
  if @from < 0 or @to > nights_in(year) { :outside_the_year } else { none }
}

pub fn nights_in(year: Year) -> Size {
  if year % 4 == 0 and (year % 100 != 0 or year % 400 == 0) { 366 } else { 365 }
}

pub fn night_of(year: Year, month: Int, day: Int) -> Int {
  (Date.of(year, month, day) else panic("there's no such date")).day_of_year() - 1
}

// A date in another year gives a night that's before the first or after the last.
pub fn night_on(year: Year, date: Date) -> Int {
  Int(date.day_number()) - date_of(year, 0).day_number()
}

pub fn date_of(year: Year, night: Int) -> Date {
  Date.from_day_number(Date { year, month: 1, day: 1 }.day_number() + night)
}

// The weekday, from 0 for Monday to 6 for Sunday.
pub fn weekday_of(year: Year, night: Int) -> Int { date_of(year, night).weekday() - 1 }

// Writes a night's date by a strftime pattern.
pub fn written(year: Year, night: Int, pattern: Str) -> Text {
  zone.format(pattern, date_of(year, night).start_of_day())
}

pub fn months(year: Year) -> List<Span> {
  List.filled_by(12, at => Span {
    from: night_of(year, at + 1, 1),
    to: if at == 11 { nights_in(year) } else { night_of(year, at + 2, 1) },
  })
}

// Friday and Saturday nights.
pub fn is_weekend(weekday: Int) -> Bool { weekday is 4 | 5 }

pub fn weekends(year: Year) -> List<Span> {
  var found = List<Span>()
  for night in 0..nights_in(year) {
    if is_weekend(weekday_of(year, night)) { found.push(Span.between(night, night)) }
  }

  found
}

// Western Easter, by the anonymous Gregorian algorithm that Meeus gives.
pub fn easter_sunday(year: Year) -> Int {
  (cycle, century, within) = (year % 19, year / 100, year % 100)
  moon_drift = (century - (century + 8) / 25 + 1) / 3
  to_full_moon = (19 * cycle + century - century / 4 - moon_drift + 15) % 30
  to_sunday = (32 + 2 * (century % 4) + 2 * (within / 4) - to_full_moon - within % 4) % 7
  weeks_late = (cycle + 11 * to_full_moon + 22 * to_sunday) / 451
  night_of(year, 3, 22) + to_full_moon + to_sunday - 7 * weeks_late
}

pub table Holiday | label: Str {
  easter          | "Easter"
  midsummer       | "Midsummer"
  christmas       | "Christmas"
  new_year        | "New Year"
}

pub fn Holiday.span(self, year: Year) -> Span {
  match self {
    :easter => Span.between(easter_sunday(year) - 3, easter_sunday(year))
    :midsummer => Span.between(night_of(year, 6, 21), night_of(year, 6, 24))
    :christmas => Span.between(night_of(year, 12, 23), night_of(year, 12, 26))
    :new_year => Span.between(night_of(year, 12, 30), night_of(year, 12, 31))
  }
}

pub fn holiday_on(year: Year, night: Int) -> Holiday? {
  Holiday.all.first_where(holiday => holiday.span(year).covers(night))
}
