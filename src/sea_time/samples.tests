// Short ways to write the values that the library's tests share.
import ./amounts { Rate }
import ./careers { Activity, Berth, Holding, Stretch }
import ./contracts { Contract }
import ./dates { Day, Period, latest_day }
import ./requirements { BerthFilter, Credit }

pub fn day(text: Str) -> Day { Day.read(text) else panic("not a date") }

pub fn period(from: Str, to: Str) -> Period { Period { from: day(from), to: day(to) } }

pub fn rate(text: Str) -> Rate { Rate.read(text) else panic("not a rate") }

// Days are counted from here where the date doesn't matter. Day 1 is 2026-03-01.
pub fn march(number: Int) -> Day { day("2026-03-01") + Day(number - 1) }

pub fn days(from: Int, to: Int) -> Period { Period { from: march(from), to: march(to) } }

// Unless `joined` is given, it starts its voyage.
pub fn stretch(from: Int, to: Int, take activity: Activity, joined: Int? = none) -> Stretch {
  Stretch { period: days(from, to), activity, joined: march(joined else from) }
}

pub fn watch_held(from: Int, to: Int) -> Holding {
  Holding { certificate: "Watch", period: days(from, to) }
}

pub fn watch_for_life(from: Int) -> Holding {
  Holding { certificate: "Watch", period: Period { from: march(from), to: latest_day } }
}

pub const cadet: Berth = Berth {
  ship: "Aurora",
  gross_tonnage: 5000,
  waters: "ocean",
  rank: "cadet",
}

pub const mate: Berth = Berth { ..cadet, rank: "mate" }

// Unless it's given a berth, it's as mate of another ship than `cadet` and `mate` are in.
pub fn contract(
  from: Int,
  to: Int,
  take yard_stays: List<Period> = [],
  berth: Berth = Berth { ..mate, ship: "Polaris" },
) -> Contract {
  Berth { ship, gross_tonnage, waters, rank } = berth
  Contract { ship, gross_tonnage, waters, rank, period: days(from, to), yard_stays }
}

pub const at_sea: Credit = Credit { name: "at sea", service: :sea(BerthFilter {}) }

pub const as_mate: Credit = Credit {
  name: "as mate",
  service: :sea(BerthFilter { ranks: ["mate"] }),
  holding: "Watch",
}

pub const in_yard: Credit = Credit {
  name: "in yard",
  service: :yard(BerthFilter {}),
  rate: rate("1/2"),
}

pub const on_course: Credit = Credit {
  name: "on course",
  service: :training(["radar"]),
  rate: rate("2/3"),
}
