// What a seafarer has done and held, as periods of days. Nothing here has to be in order, and
// periods may overlap.

pub module

import ./dates { Day, Period, covers }

pub type GrossTonnage = Int where it >= 1

// A job aboard a ship.
pub data Berth { ship: Text, gross_tonnage: GrossTonnage, waters: Text, rank: Text }

pub type Activity = sea(Berth) | yard(Berth) | training(course: Text)

// A run of days that were all spent in the same way.
pub data Stretch { period: Period, activity: Activity }

// One issue of a certificate, and the days for which it's valid. If it never expires, they run to
// the calendar's latest day.
pub data Holding { certificate: Text, period: Period }

pub data Career { stretches: List<Stretch> = [], holdings: List<Holding> = [] }

pub spec fn is_held(certificate: Str, career: Career, day: Int) -> Bool {
  any holding in career.holdings {
    covers(holding.period, day) and holding.certificate == certificate
  }
}

pub fn Career.holds(self, certificate: Str, day: Day) -> Bool {
  claim result == is_held(certificate, self, Int(day))

  @holdings.any(holding => holding.period.has(day) and holding.certificate == certificate)
}
