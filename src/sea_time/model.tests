// A slow model of the spec that shares no logic with the library, and small worlds to try it on.
import ./careers { Activity, Career }
import ./requirements { Credit, Route }
import ./samples {
  as_mate, at_sea, cadet, in_yard, mate, on_course, rate, stretch, watch_for_life, watch_held,
}

// There are so few days that entries often overlap.
pub type DayNumber = Int where 1 <= it <= 95
pub type ExtraDays = Int where 0 <= it <= 25
type DaysAboard = Int where 0 <= it <= 95
type HandoverDays = Int where 0 <= it <= 5

// The first day of a contract or a timeline. It leaves room for the rest in the model's calendar.
pub type FirstDay = Int where 1 <= it <= 40

pub type Doing =
  | sailing_as_cadet
  | sailing_as_mate
  | refitting
  | training
  | holding_watch
  | given_watch_for_life

// `days_aboard` is how many days of its voyage came before it.
pub data Entry { doing: Doing, from: DayNumber, extra_days: ExtraDays, days_aboard: DaysAboard = 0 }

// The model counts in sixths of a day.
pub table Kind   | sixths: Int {
  any_sea_day    | 2
  certified_mate | 6
  yard           | 3
  course         | 4
}

// A course has no handover, whatever this gives.
pub data Rule { kind: Kind, handover_days: HandoverDays }

pub fn Rule.credit(self) -> Credit {
  handover_days = @handover_days
  match @kind {
    :any_sea_day => Credit { ..at_sea, rate: rate("1/3"), handover_days }
    :certified_mate => Credit { ..as_mate, handover_days }
    :yard => Credit { ..in_yard, handover_days }
    :course => on_course
  }
}

pub fn career_of(entries: [Entry]) -> Career {
  var career = Career {}
  for Entry { doing, from, extra_days, days_aboard } in entries {
    activity: Activity = match doing {
      :sailing_as_cadet => :sea(cadet)
      :sailing_as_mate => :sea(mate)
      :refitting => :yard(mate)
      :training => :training("radar")
      :holding_watch => {
        career.holdings.push(watch_held(from, from + extra_days))
        continue
      }
      :given_watch_for_life => {
        career.holdings.push(watch_for_life(from))
        continue
      }
    }

    career.stretches.push(stretch(from, from + extra_days, activity, joined: from - days_aboard))
  }

  career
}

// Whether they were doing this on the day, and it wasn't one of its voyage's first `after`.
pub fn was(entries: [Entry], doing: Doing, day: Int, after: Int = 0) -> Bool {
  entries.any(entry => {
    day_of_voyage = entry.days_aboard + (day - entry.from) + 1
    entry.doing == doing and 0 <= day - entry.from <= entry.extra_days and day_of_voyage > after
  })
}

pub fn has_watch_for_life(entries: [Entry], day: Int) -> Bool {
  entries.any(entry => entry.doing is :given_watch_for_life and entry.from <= day)
}

fn has_watch(entries: [Entry], day: Int) -> Bool {
  was(entries, :holding_watch, day) or has_watch_for_life(entries, day)
}

pub fn sixths_earned(rules: [Rule], entries: [Entry], from: Int, to: Int) -> Int {
  var total = 0
  for day in from..=to {
    applicable = rules.filter(rule => match rule.kind {
      :any_sea_day => was(entries, :sailing_as_cadet, day, after: rule.handover_days)
        or was(entries, :sailing_as_mate, day, after: rule.handover_days)
      :certified_mate =>
        was(entries, :sailing_as_mate, day, after: rule.handover_days) and has_watch(entries, day)
      :yard => was(entries, :refitting, day, after: rule.handover_days)
      :course => was(entries, :training, day)
    })

    total += applicable.map(rule => rule.kind.sixths).max() else 0
  }

  total
}

type NeededDays = Int where 0 <= it <= 12
type MinDays = Int where 0 <= it <= 2
type Months = Int where 1 <= it <= 3

// A route, as the model sees it. It accepts each of `rules`, and `featured`, of which it needs
// `min_days`.
pub data ModelRoute {
  days: NeededDays,
  rules: List<Rule>,
  featured: Rule,
  min_days: MinDays,
  within_months: Months?,
  needs_watch: Bool,
}

pub fn ModelRoute.to_route(self) -> Route {
  Route {
    name: "route",
    days: @days,
    credits: @rules.map(rule => rule.credit())
      + [Credit { ..@featured.credit(), min_days: @min_days }],
    within_months: @within_months,
    prerequisites: if @needs_watch { ["Watch"] } else { [] },
  }
}

// Day 1 is 2026-03-01. This counts along the months, and doesn't use the library's calendar.
fn month_and_date(day: Int) -> (Int, Int) {
  var date = day
  for month, length in [31, 30, 31, 30] {
    if date <= length { return (month, date) }
    date -= length
  }

  panic("the model's calendar ends with June")
}

// Returns the first day, from day 1, whose date is after the same date this many months back.
fn months_back(day: Int, months: Int) -> Int {
  (month, date) = month_and_date(day)
  var first = 1
  while month_and_date(first) <= (month - months, date) { first += 1 }
  first
}

// What these rules earn on the days that the route counts, for someone who applies on `day`.
pub fn ModelRoute.sixths_counted(self, rules: [Rule], entries: [Entry], day: Int) -> Int {
  sixths_earned(rules, entries, @within_months.map(months => months_back(day, months)) else 1, day)
}

pub fn qualifies(routes: [ModelRoute], entries: [Entry], day: Int) -> Bool {
  routes.is_empty() or routes.any(route => {
    route.sixths_counted(route.rules + [route.featured], entries, day) >= 6 * route.days
      and route.sixths_counted([route.featured], entries, day) >= 6 * route.min_days
      and (not route.needs_watch or has_watch(entries, day))
  })
}
