import ./model { Entry, Plan }
import ./requirements { DayCount, MonthCount }
import ./samples { as_mate, at_sea, days, in_yard, march, mate, stretch, watch_held }

fn contract(from: Int, to: Int, take yard_stays: List<Period> = []) -> Contract {
  Contract {
    ship: "Polaris",
    gross_tonnage: 5000,
    waters: "ocean",
    rank: "mate",
    period: days(from, to),
    yard_stays,
  }
}

fn try_offer(take routes: List<Route>, career: Career, offer: Contract) -> Outlook {
  certificate = Certificate { name: "Chief", seek: routes, keep: [] }
  outlook(certificate, career, offer.add_to(career), offer.period)
}

fn needing(needed: DayCount, within_months: MonthCount? = none) -> List<Route> {
  [Route { name: "route", days: needed, credits: [at_sea, in_yard], within_months }]
}

const ten_days: Career = Career { stretches: [stretch(1, 10, :sea(mate))] }

test "a contract closes the gap on the day that the last of it is served" {
  expect try_offer(needing(10), ten_days, contract(21, 30)).verdict == :not_needed
  expect try_offer(needing(15), ten_days, contract(21, 30)).verdict == :closes_gap(march(25))
  expect try_offer(needing(20), ten_days, contract(21, 30)).verdict == :closes_gap(march(30))
  expect try_offer(needing(21), ten_days, contract(21, 30)).verdict == :falls_short
}

test "a planned yard stay adds less" {
  found = try_offer(needing(20), ten_days, contract(21, 30, [days(26, 40)]))
  expect "{found.added(0)}" == "7 1/2"
  expect found.verdict == :falls_short
}

test "a contract as long as today's gap falls short if old service drops out meanwhile" {
  expect try_offer(needing(15, within_months: 1), ten_days, contract(30, 34)).verdict
    == :falls_short
}

test "a gap can open again before the contract ends" {
  expect try_offer(needing(14, within_months: 1), ten_days, contract(24, 40, [
    days(24, 40),
  ])).verdict == :qualifies_only(days(31, 31))
}

test "a contract adds nothing after the certificate that it needs has expired" {
  routes: List<Route> = [Route { name: "route", days: 10, credits: [as_mate] }]
  found = try_offer(routes, Career { holdings: [watch_held(1, 24)] }, contract(21, 40))
  expect "{found.added(0)}" == "4"
}

test "a contract may share the day of changing ships, which counts once, but no more" {
  expect "{try_offer(needing(99), ten_days, each(contract(10, 14), contract(-3, 1))).added(0)}"
    == "4"
  expect each(contract(9, 14), contract(-3, 2), contract(5, 5)).add_to(ten_days) fails Clash {
    ship: "Aurora",
    ..,
  }
}

test "any contract can be added to an empty career" (offer: Contract) {
  expect offer.add_to(Career {}).stretches.sum(added => added.period.day_count())
    == offer.period.day_count()
}

type Start = Int where 1 <= it <= 40
type ExtraDays = Int where 0 <= it <= 25

test "the verdict matches the model's" (
  plan: Plan,
  history: List<Entry>,
  from: Start,
  extra_days: ExtraDays,
) {
  // Time aboard that runs into the contract would be refused as a clash.
  entries = history.filter(
    entry => entry.doing is :training | :holding_watch or entry.from + entry.extra_days <= from
  )
  extended = entries + [Entry { doing: :sailing_as_mate, from, extra_days }]
  to = from + extra_days

  var last = to
  while last >= from and not model.qualifies([plan], extended, last) { last -= 1 }
  var first = last
  while first > from and model.qualifies([plan], extended, first - 1) { first -= 1 }

  expected: Verdict = if model.qualifies([plan], entries, to) {
    :not_needed
  } else if last == to {
    :closes_gap(march(first))
  } else if last >= from {
    :qualifies_only(days(first, last))
  } else {
    :falls_short
  }

  expect try_offer([plan.route()], model.career_of(entries), contract(from, to)).verdict == expected
}
