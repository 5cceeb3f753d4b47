// A slow model of the spec that shares no logic with the library, and small worlds to try it on.
import ./careers { Activity, Career }
import ./requirements { Credit, Route }
import ./samples { as_mate, at_sea, cadet, in_yard, mate, on_course, rate, stretch, watch_held }

// There are so few days that entries often overlap.
pub type DayNumber = Int where 1 <= it <= 70
type ExtraDays = Int where 0 <= it <= 25

pub type Doing = sailing_as_cadet | sailing_as_mate | refitting | training | holding_watch
pub data Entry { doing: Doing, from: DayNumber, extra_days: ExtraDays }

// The model counts in sixths of a day.
pub table Rule   | sixths: Int {
  any_sea_day    | 2
  certified_mate | 6
  yard           | 3
  course         | 4
}

pub fn Rule.credit(self) -> Credit {
  match self {
    :any_sea_day => Credit { ..at_sea, rate: rate("1/3") }
    :certified_mate => as_mate
    :yard => in_yard
    :course => on_course
  }
}

pub fn career_of(entries: [Entry]) -> Career {
  var career = Career {}
  for Entry { doing, from, extra_days } in entries {
    activity: Activity = match doing {
      :sailing_as_cadet => :sea(cadet)
      :sailing_as_mate => :sea(mate)
      :refitting => :yard(mate)
      :training => :training("radar")
      :holding_watch => {
        career.holdings.push(watch_held(from, from + extra_days))
        continue
      }
    }

    career.stretches.push(stretch(from, from + extra_days, activity))
  }

  career
}

pub fn was(entries: [Entry], doing: Doing, day: Int) -> Bool {
  entries.any(entry => entry.doing == doing and 0 <= day - entry.from <= entry.extra_days)
}

pub fn sixths_earned(rules: [Rule], entries: [Entry], from: Int, to: Int) -> Int {
  var total = 0
  for day in from..=to {
    applicable = rules.filter(rule => match rule {
      :any_sea_day => was(entries, :sailing_as_cadet, day) or was(entries, :sailing_as_mate, day)
      :certified_mate => was(entries, :sailing_as_mate, day) and was(entries, :holding_watch, day)
      :yard => was(entries, :refitting, day)
      :course => was(entries, :training, day)
    })

    total += applicable.map(rule => rule.sixths).max() else 0
  }

  total
}

type NeededDays = Int where 0 <= it <= 12
type MinDays = Int where 0 <= it <= 2

// A route. It accepts each of `rules`, and `featured`, of which it needs `min_days`.
pub data Plan {
  days: NeededDays,
  rules: List<Rule>,
  featured: Rule,
  min_days: MinDays,
  is_within_a_month: Bool,
  needs_watch: Bool,
}

pub fn Plan.route(self) -> Route {
  Route {
    name: "route",
    days: @days,
    credits: @rules.map(rule => rule.credit())
      + [Credit { ..@featured.credit(), min_days: @min_days }],
    within_months: if @is_within_a_month { 1 } else { none },
    prerequisites: if @needs_watch { ["Watch"] } else { [] },
  }
}

// The first day of the month that ends on a day. March is days 1 to 31, April is 32 to 61, and May
// is 62 to 92. February has no 29th, 30th or 31st to match March's, and April has no 31st.
fn a_month_back(day: Int) -> Int {
  if day <= 31 { return min(day - 27, 1) }
  if day <= 61 { day - 30 } else { min(day - 29, 62) }
}

// What these rules earn on the days that the plan counts, for someone who applies on `day`.
pub fn Plan.sixths_counted(self, rules: [Rule], entries: [Entry], day: Int) -> Int {
  sixths_earned(rules, entries, if @is_within_a_month { a_month_back(day) } else { 1 }, day)
}

pub fn qualifies(plans: [Plan], entries: [Entry], day: Int) -> Bool {
  plans.is_empty() or plans.any(plan => {
    plan.sixths_counted(plan.rules + [plan.featured], entries, day) >= 6 * plan.days
      and plan.sixths_counted([plan.featured], entries, day) >= 6 * plan.min_days
      and (not plan.needs_watch or was(entries, :holding_watch, day))
  })
}
