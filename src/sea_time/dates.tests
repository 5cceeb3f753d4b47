import ./samples { day, period }

test "a day reads back from its text" (any_day: Day) { expect Day.read("{any_day}") == any_day }

test "only real dates are read" {
  expect Day.read(each("2027-02-29", "2027-1-8", "8 Jan 2027", "")) is none
}

test "a period includes both of its ends" {
  expect period("2024-02-01", "2024-03-01").day_count() == 30
  expect period("2024-02-01", "2024-02-01").day_count() == 1
}

test "recent months start the day after the same date" {
  expect months_ending(day("2027-01-08"), 60) == period("2022-01-09", "2027-01-08")
}

test "if that month has no such date, they start on the first of the next" {
  expect months_ending(day("2027-03-31"), 1).from == day("2027-03-01")
  expect months_ending(day("2028-02-29"), 12).from == day("2027-03-01")
}

test "months that reach back past the calendar cover all of it" {
  expect months_ending(day("2027-01-08"), each(30_000, Int.max_value()))
    == period("0000-01-01", "2027-01-08")
}

// Nine years of dates as they're written, with two leap days, and 2100, which has none.
fn calendar() -> List<(Int, Int, Int)> {
  var dates = List<(Int, Int, Int)>()
  for year in 2096..=2104 {
    february = if year == 2096 or year == 2104 { 29 } else { 28 }
    for month, length in [31, february, 31, 30, 31, 30, 31, 31, 30, 31, 30, 31] {
      for date in 1..=length { dates.push((year, month, date)) }
    }
  }

  dates
}

test "recent months start where a walk through the calendar says" {
  months = each(1, 2, 6, 11, 12, 13, 48, 60)
  (dates, start) = (calendar(), day("2096-01-01"))
  var first = 0
  for at, (year, month, date) in dates {
    month_number = 12 * year + month - months
    too_old = (month_number / 12, month_number % 12, date)
    if too_old < dates[0] { continue }
    while dates[first] <= too_old { first += 1 }
    expect months_ending(start + Day(at), months).from == start + Day(first)
  }
}

test "months from a day end before the same date, or with a month that has none" {
  (from, months, to) = each(
    ("2027-04-01", 60, "2032-03-31"),
    ("2027-03-01", 12, "2028-02-29"),
    ("2027-01-28", 1, "2027-02-27"),
    ("2027-01-29", 1, "2027-02-28"),
    ("2027-01-31", 1, "2027-02-28"),
    ("2028-02-29", 12, "2029-02-28"),
    ("9999-01-01", 12, "9999-12-31"),
  )
  expect months_starting(day(from), months) == period(from, to)
}

test "months from a day can't pass the calendar's end" {
  expect months_starting(day("9999-01-02"), 12) is none
  expect months_starting(day(each("9999-01-01", "9999-01-02")), each(13, Int.max_value())) is none
}

test "months from a day end where a walk through the calendar says" {
  months = each(1, 2, 6, 11, 12, 13, 48, 60)
  (dates, start) = (calendar(), day("2096-01-01"))
  var last = 0
  for at, (year, month, date) in dates {
    month_number = 12 * year + month + months
    too_late = (month_number / 12, month_number % 12, date)
    if too_late > dates[dates.size - 1] { break }
    while dates[last + 1] < too_late { last += 1 }
    expect months_starting(start + Day(at), months)?.to == start + Day(last)
  }
}
