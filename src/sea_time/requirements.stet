// The agency's certificate requirements.

pub module

import json { Json }
import ./amounts { Rate, full_rate }
import ./careers { Activity, Berth, Career, GrossTonnage, Stretch }
import ./dates { Day, Period, latest_day }

// The first three lists have every name that may be used, so that a misspelled one is noticed.
pub data Rulebook {
  ranks: List<Text>,
  waters: List<Text>,
  courses: List<Text> = [],
  certificates: List<Certificate>,
}

pub Rulebook is Json

// Meeting any one route in a list is enough. An empty list asks for nothing.
pub data Certificate { name: Text, seek: List<Route>, keep: List<Route> }

// One way to qualify.
pub data Route {
  name: Text,
  days: DayCount,
  credits: List<Credit>,
  within_months: MonthCount? = none,  // Older service is dropped.
  prerequisites: List<Text> = [],     // These certificates have to be valid on the day of applying.
}

// One kind of service that a route accepts.
pub data Credit {
  name: Text,
  service: ServiceKind,
  rate: Rate = full_rate,
  holding: Text? = none,        // A day counts only if this certificate was valid on it.
  min_days: DayCount = 0,       // The route's days have to include this many of this kind.
  handover_days: DayCount = 0,  // It pays nothing for this many days at the start of each voyage.
}
  where handover_days == 0 or service is not :training(_),
    "a training credit can't have handover_days"

pub Credit is Json

pub type ServiceKind = sea(BerthFilter) | yard(BerthFilter) | training(courses: Names)

// A part that's left out accepts anything. Both tonnages are inclusive.
pub data BerthFilter {
  ranks: Names? = none,
  waters: Names? = none,
  min_gross_tonnage: GrossTonnage = 1,
  max_gross_tonnage: GrossTonnage = Int.max_value(),
} where min_gross_tonnage <= max_gross_tonnage, "min_gross_tonnage is above max_gross_tonnage"

pub type DayCount = Int where it >= 0
pub type MonthCount = Int where it >= 1

// An empty list could be meant as "any" or as "none", so it's refused.
pub type Names = List<Text> where not it.is_empty(), "can't be empty"

// Returns the certificate that this credit needs, if it wasn't held on the day.
pub fn Credit.missing_certificate(self, career: Career, day: Day) -> Str? {
  if @holding is some(needed) and not career.holds(needed, day) { needed } else { none }
}

// Returns the first days of the stretch's voyage, if this credit leaves any out. They stop where
// the calendar does.
pub fn Credit.handover(self, stretch: Stretch) -> Period? {
  if @handover_days == 0 { return none }
  Period { from: stretch.joined, to: stretch.joined.plus_days(@handover_days - 1) else latest_day }
}

pub fn Credit.is_handover(self, stretch: Stretch, day: Day) -> Bool {
  @handover(stretch) is some(period) and period.has(day)
}

// What the claims mean by service of some kind. It mustn't call `accepts`, which it checks.
pub spec fn is_accepted(activity: Activity, kind: ServiceKind) -> Bool {
  match activity {
    :sea(berth) => kind is :sea(filter) and fits(berth, filter)
    :yard(berth) => kind is :yard(filter) and fits(berth, filter)
    :training(course) => kind is :training(courses) and is_listed(course, courses)
  }
}

spec fn fits(berth: Berth, filter: BerthFilter) -> Bool {
  is_listed(berth.rank, filter.ranks else [berth.rank])
    and is_listed(berth.waters, filter.waters else [berth.waters])
    and berth.gross_tonnage >= filter.min_gross_tonnage
    and berth.gross_tonnage <= filter.max_gross_tonnage
}

spec fn is_listed(name: Text, names: [Text]) -> Bool {
  any listed in names { listed == name }
}

pub fn ServiceKind.accepts(self, activity: Activity) -> Bool {
  claim result == is_accepted(activity, self)

  match self {
    :sea(filter) => activity is :sea(berth) and filter.accepts(berth)
    :yard(filter) => activity is :yard(berth) and filter.accepts(berth)
    :training(courses) => activity is :training(course) and courses.has(course)
  }
}

fn BerthFilter.accepts(self, berth: Berth) -> Bool {
  if @ranks is some(ranks) and not ranks.has(berth.rank) { return false }
  if @waters is some(waters) and not waters.has(berth.waters) { return false }
  @min_gross_tonnage <= berth.gross_tonnage <= @max_gross_tonnage
}
