test "Easter falls where the almanacs say" {
  date = each(
    "2000-04-23",
    "2008-03-23",
    "2024-03-31",
    "2027-03-28",
    "2028-04-16",
    "2038-04-25",
    "2049-04-18",
    "2076-04-19",
    "2285-03-22",
  )
  year = Year(date[..4].to_int() else 0)
  expect "{date_of(year, easter_sunday(year))}" == date
}

test "Easter is a Sunday, and the months fill the year" (year: Year) {
  expect weekday_of(year, easter_sunday(year)) == 6
  expect months(year).sum(month => month.to - month.from) == nights_in(year)
  expect "{date_of(year, nights_in(year) - 1)}" == "{year}-12-31"
}

test "the Easter holiday is the nights from Thursday to Sunday" {
  expect Holiday.easter.span(2027) == Span.between(night_of(2027, 3, 25), night_of(2027, 3, 28))
}

// 2027 begins and ends on a Friday.
expect weekends(2027).size == 105
expect written(2027, 365, "%a %-d %b") == "Sat 1 Jan"
