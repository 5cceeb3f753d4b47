// What a seafarer means to do from today on.

pub module

import json { Json }
import ./contracts { Contract }
import ./dates { Day, Period, latest_day }
import ./requirements { DayCount, MonthCount }

pub data Plan { until: Day, postings: List<Posting> = [], applications: List<Application> = [] }

pub Plan is Json

// The contract is the first tour, and the only one if there's no rotation.
pub data Posting { contract: Contract, rotation: Rotation? = none }

pub data Rotation { tours: TourCount, days_off: DayCount }

pub type TourCount = Int where 1 <= it <= 500

pub data Application {
  certificate: Text,
  not_before: Day? = none,
  wait_days: WaitDays,               // It's issued this long after the day of applying.
  valid_months: MonthCount? = none,  // Without this, it's for life.
}

pub type WaitDays = Int where it >= 1

pub fn Application.allows(self, day: Day) -> Bool { (@not_before else day) <= day }

pub type PlanError =
  | ends_before_today(until: Day)
  | tour_before_today(ship: Text, from: Day)
  | tour_too_late(ship: Text)
  | issued_too_late(certificate: Text)
  | expires_too_late(certificate: Text)

pub PlanError is Shown {
  fn text(self) -> Text {
    match self {
      :ends_before_today(until) => "the plan ends on {until}, which is before today"
      :tour_before_today(ship, from) => "a tour of {ship} starts on {from}, which is before today"
      :tour_too_late(ship) => "a tour of {ship} would end after {latest_day}"
      :issued_too_late(name) => "the {name} certificate would be issued after {latest_day}"
      :expires_too_late(name) => "the {name} certificate would expire after {latest_day}"
    }
  }
}

// Returns every posting's tours in order of first day. Those of one day stay as they're listed.
pub fn Plan.tours(self) -> List<Contract> fails PlanError {
  var tours = List<Contract>()
  for posting in @postings { tours += posting.tours() }
  tours.sort_by(tour => tour.period.from)
  tours
}

// Only the first tour lists the yard stays. They belong to the ship, so they reach any later one.
pub fn Posting.tours(self) -> List<Contract> fails PlanError {
  claim if succeeds {
    result.size == (@rotation?.tours else 1) and result[0] == @contract
  }

  claim if succeeds and @rotation is some(rotation) {
    are_repeats(result, @contract, rotation.days_off)
  }

  var tours: List<Contract> = [@contract]
  rotation = @rotation else return tours
  while tours.size < rotation.tours {
    period = next_tour(tours[tours.size - 1].period, rotation.days_off)
      else fail :tour_too_late(@contract.ship)
    tours.push(Contract { ..@contract, period, yard_stays: [] })
  }

  tours
}

// Whether each later tour has the same berth and length, no yard stays, and follows the days off.
spec fn are_repeats(tours: [Contract], first: Contract, days_off: Int) -> Bool {
  every at in 1..tours.size {
    tours[at].berth() == first.berth()
      and tours[at].period.day_count() == first.period.day_count()
      and tours[at].yard_stays.size == 0
      and Int(tours[at].period.from) - Int(tours[at - 1].period.to) - 1 == days_off
  }
}

fn next_tour(tour: Period, days_off: DayCount) -> Period? {
  eve = try tour.to.plus_days(days_off)
  to = try eve.plus_days(tour.day_count())
  Period { from: eve + 1, to }
}
