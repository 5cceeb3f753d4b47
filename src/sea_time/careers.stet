// What a seafarer has done and held, as periods of days. Nothing here has to be in order, and
// periods may overlap.

pub module

import ./dates { Day, Period, covers, latest_day }

pub type GrossTonnage = Int where it >= 1

// Returns what a ship is known by. Names that differ only in the case of A to Z are one ship.
pub fn ship_key(name: Str) -> Text { name.lower_ascii() }

pub fn is_same_ship(a: Str, b: Str) -> Bool { a == b or ship_key(a) == ship_key(b) }

// A job aboard a ship. Her name is as it was spelled, so compare it by `is_same_ship`.
pub data Berth { ship: Text, gross_tonnage: GrossTonnage, waters: Text, rank: Text }

pub type Activity = sea(Berth) | yard(Berth) | training(course: Text)

// Whether they're the same, apart from the capitals in a ship's name.
pub fn Activity.is_same_as(self, other: Activity) -> Bool {
  match (self, other) {
    (:sea(a), :sea(b)) | (:yard(a), :yard(b)) => is_same_ship(a.ship, b.ship)
      and a.gross_tonnage == b.gross_tonnage
      and a.waters == b.waters
      and a.rank == b.rank
    else => self == other
  }
}

// A run of days that were all spent in the same way.
pub data Stretch {
  period: Period,
  activity: Activity,
  joined: Day,  // The first day of the voyage or the course that it's part of.
}

// An issue for life has the calendar's last day as its expiry, so that it's valid as any other is.
pub const expiry_for_life: Day = latest_day

pub fn is_for_life(expiry: Day) -> Bool { expiry == expiry_for_life }

// One issue of a certificate, and the days for which it's valid.
pub data Holding { certificate: Text, period: Period }

pub data Career { stretches: List<Stretch> = [], holdings: List<Holding> = [] }

pub spec fn is_held(certificate: Str, career: Career, day: Int) -> Bool {
  any holding in career.holdings {
    covers(holding.period, day) and holding.certificate == certificate
  }
}

pub spec fn is_held_for_life(certificate: Str, career: Career, day: Day) -> Bool {
  any holding in career.holdings {
    holding.period.from <= day
      and holding.period.to == latest_day
      and holding.certificate == certificate
  }
}

pub fn Career.holds(self, certificate: Str, day: Day) -> Bool {
  claim result == is_held(certificate, self, Int(day))

  @holdings.any(holding => holding.period.has(day) and holding.certificate == certificate)
}
