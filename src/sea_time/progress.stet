// How far a career has come along a route, on any day.

pub module

import ./amounts { Service, parts_per_day }
import ./careers { Career, is_held }
import ./dates { Day, Period, earliest_day, is_within_months, months_ending }
import ./ledgers { Ledger, total_worth }
import ./requirements { Credit, DayCount, Route }

pub spec fn meets(route: Route, career: Career, day: Day) -> Bool {
  period = counted_period(route, day)
  route.prerequisites.all(name => is_held(name, career, Int(day)))
    and reaches(route.days, route.credits, career, period)
    and every credit in route.credits { reaches(credit.min_days, [credit], career, period) }
}

spec fn reaches(days: Int, credits: [Credit], career: Career, period: Period) -> Bool {
  total_worth(credits, career, Int(period.from), Int(period.to) + 1) >= days * parts_per_day
}

pub spec fn is_recent(served: Day, route: Route, day: Day) -> Bool {
  months = route.within_months else return true
  is_within_months(served, day, months)
}

// Returns the days that count for someone who applies on `day`.
pub fn counted_period(route: Route, day: Day) -> Period {
  // Days that are still to come never count.
  claim result.to == day

  // An earlier day counts unless it's too old.
  claim every served: Day {
    if served <= day { (result.from <= served) == is_recent(served, route, day) }
  }

  months = route.within_months else return all_days_through(day)
  months_ending(day, months)
}

fn all_days_through(day: Day) -> Period { Period { from: earliest_day, to: day } }

pub data Progress {
  total: Tally,           // This has the route's name.
  minimums: List<Tally>,  // Each credit with `min_days` has one. Its days are part of the total.
  too_old: Service,       // What was dropped from the total.
  missing_prerequisites: List<Text>,
}

pub data Tally { name: Text, needed_days: DayCount, earned: Service }

// Whether every figure is the right one for someone who applies by this route on `day`.
pub spec fn is_progress(progress: Progress, route: Route, career: Career, day: Day) -> Bool {
  opaque
  (start, end) = (Int(counted_period(route, day).from), Int(day) + 1)
  with_minimums = route.credits.filter(credit => credit.min_days > 0)
  is_tally(progress.total, route.name, route.days, total_worth(route.credits, career, start, end))
    and progress.too_old.parts == total_worth(route.credits, career, Int(earliest_day), start)
    and progress.missing_prerequisites
      == route.prerequisites.filter(name => not is_held(name, career, Int(day)))
    and progress.minimums.size == with_minimums.size
    and every at, credit in with_minimums {
      is_tally(
        progress.minimums[at],
        credit.name,
        credit.min_days,
        total_worth([credit], career, start, end),
      )
    }
}

spec fn is_tally(tally: Tally, name: Text, needed_days: Int, parts: Int) -> Bool {
  tally.name == name and tally.needed_days == needed_days and tally.earned.parts == parts
}

// Returns the gap in days at the full rate, rounded up.
pub fn Tally.days_short(self) -> Int {
  // That many would close it, and one fewer wouldn't.
  claim result >= 0 and @earned.parts >= (@needed_days - result) * parts_per_day
  claim result == 0 or @earned.parts < (@needed_days - result + 1) * parts_per_day

  max(@needed_days - @earned.whole_days(), 0)
}

pub fn Progress.has_enough_service(self) -> Bool {
  @total.days_short() == 0 and @minimums.all(minimum => minimum.days_short() == 0)
}

pub fn Progress.is_met(self) -> Bool { @has_enough_service() and @missing_prerequisites.is_empty() }

// Keeps a route's ledgers, so that asking about many days is cheap.
pub type Tracker {
  pub readonly route: Route,
  pub readonly career: Career,
  total: Ledger,
  minimums: List<Minimum>,
}
  claim @total.credits == @route.credits and @total.career == @career
  claim @minimums.map(minimum => minimum.credit)
    == @route.credits.filter(credit => credit.min_days > 0)
  claim every minimum in @minimums {
    minimum.ledger.credits == [minimum.credit] and minimum.ledger.career == @career
  }

type Minimum { credit: Credit, ledger: Ledger }

pub fn Tracker.new(route: Route, career: Career) -> Tracker {
  claim result.route == route and result.career == career

  var minimums = List<Minimum>()
  for credit in route.credits {
    if credit.min_days > 0 {
      minimums.push(Minimum { credit, ledger: Ledger([credit], career) })
    }
  }

  Tracker { route, career, total: Ledger(route.credits, career), minimums }
}

pub fn Tracker.progress(self, day: Day) -> Progress {
  claim result.is_met() == meets(@route, @career, day)
  claim is_progress(result, @route, @career, day)

  period = counted_period(@route, day)
  earned = @total.total(period)
  prove every credit in @route.credits {
    credit.min_days == 0 or any minimum in @minimums { minimum.credit == credit }
  }

  Progress {
    total: Tally { name: @route.name, needed_days: @route.days, earned },
    minimums: @minimums.map(minimum => minimum.tally(period)),
    too_old: Service { parts: @total.total(all_days_through(day)).parts - earned.parts },
    missing_prerequisites: @route.prerequisites.filter(name => not @career.holds(name, day)),
  }
}

fn Minimum.tally(self, period: Period) -> Tally {
  Tally { name: @credit.name, needed_days: @credit.min_days, earned: @ledger.total(period) }
}
