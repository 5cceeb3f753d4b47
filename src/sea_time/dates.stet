// Calendar days, and periods of them.

pub module

import json { Json }
import time

// A calendar day, counted from 1970. It's read and written as 2027-01-08.
pub type Day = distinct Int where -719_528 <= it <= 2_932_896

pub const earliest_day: Day = -719_528  // 0000-01-01
pub const latest_day: Day = 2_932_896   // 9999-12-31

pub Day is Shown {
  fn text(self) -> Text { "{@date()}" }
}

pub Day is FromText {
  misfit = "must be a date such as 2027-01-08"

  fn read(text: Str) -> Day? { Day.from_date(try time.Date.parse(text)) }
}

pub fn Day.from_date(date: time.Date) -> Day { Day(date.day_number()) }

pub fn Day.date(self) -> time.Date { time.Date.from_day_number(Int(self)) }

// Returns none if that would pass the calendar's last day.
pub fn Day.plus_days(self, count: Int) -> Day? {
  require count >= 0

  if count > Int(latest_day) - Int(self) { none } else { Day(Int(self) + count) }
}

// A run of days, which includes both of its ends.
pub data Period { from: Day, to: Day } where from <= to, "can't end before it starts"

pub Period is Json

pub Period is Shown {
  fn text(self) -> Text { "{@from} to {@to}" }
}

pub spec fn covers(period: Period, day: Int) -> Bool { Int(period.from) <= day <= Int(period.to) }

pub fn Period.has(self, day: Day) -> Bool { @from <= day <= @to }

pub fn Period.day_count(self) -> Int { Int(@to) - Int(@from) + 1 }

// Whether the earlier day's date, moved on by this many months, falls after the later day's. The
// moved date needn't exist: January 31 moves on to "February 31", which is after February 28.
pub spec fn is_within_months(earlier: Day, later: Day, months: Int) -> Bool {
  (old_date, new_date) = (time.date_of_epoch_day(Int(earlier)), time.date_of_epoch_day(Int(later)))
  age = 12 * (new_date.year - old_date.year) + new_date.month - old_date.month
  age < months or age == months and old_date.day > new_date.day
}

// Returns the period of this many months that ends on `day`. The 12 months that end on 2027-01-08
// start on 2026-01-09.
pub fn months_ending(day: Day, months: Int) -> Period {
  require months >= 1
  claim result.to == day
  claim every other: Day {
    if other <= day {
      (result.from <= other) == is_within_months(other, day, months)
    }
  }

  before = day.date().plus_months(-months) else return Period { from: earliest_day, to: day }
  Period { from: Day.from_date(before) + 1, to: day }
}

// Returns the period of this many months that starts on `day`, unless it would pass the calendar's
// last day. It ends the day before the same date, or with that month if it has no such date.
pub fn months_starting(day: Day, months: Int) -> Period? {
  require months >= 1
  claim if result is some(period) {
    period.from == day and every other: Day {
      if other >= day { (other <= period.to) == is_within_months(day, other, months) }
    }
  }

  start = day.date()
  end = if start.day == 1 {
    // The same date isn't needed, and may be beyond the calendar when the day before it isn't.
    (try start.plus_months(months - 1)).with_day(31)
  } else {
    try start.with_day(start.day - 1).plus_months(months)
  }

  Period { from: day, to: Day.from_date(end) }
}
