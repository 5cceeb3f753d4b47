import ./careers { Holding }
import ./logbooks { join, leave, yard }
import ./model { Entry, ExtraDays, FirstDay, ModelRoute }
import ./records { Event, Issue }
import ./requirements { Credit, DayCount, MonthCount, Route }
import ./samples { as_mate, at_sea, cadet, contract, days, in_yard, march, mate }

fn try_offer(take routes: List<Route>, events: [Event], offer: Contract) -> Outlook {
  certificate = Certificate { name: "Chief", seek: routes, keep: [] }
  extended = records.career_of(offer.add_to(events, march(1)), offer.period.to)
  outlook(certificate, records.career_of(events, march(1)), extended, offer.period)
}

fn needing(needed: DayCount, within_months: MonthCount? = none) -> List<Route> {
  [Route { name: "route", days: needed, credits: [at_sea, in_yard], within_months }]
}

const ten_days: List<Event> = [join(1, mate), leave(10)]

test "a contract closes the gap on the day that the last of it is served" {
  expect try_offer(needing(10), ten_days, contract(21, 30)).verdict == :not_needed
  expect try_offer(needing(15), ten_days, contract(21, 30)).verdict == :closes_gap(march(25))
  expect try_offer(needing(20), ten_days, contract(21, 30)).verdict == :closes_gap(march(30))
  expect try_offer(needing(21), ten_days, contract(21, 30)).verdict == :falls_short
}

test "a planned yard stay adds less" {
  found = try_offer(needing(20), ten_days, contract(21, 30, [days(26, 40)]))
  expect "{found.added(0)}" == "7 1/2"
  expect found.verdict == :falls_short
}

test "a contract as long as today's gap falls short if old service drops out meanwhile" {
  expect try_offer(needing(15, within_months: 1), ten_days, contract(30, 34)).verdict
    == :falls_short
}

test "a gap can open again before the contract ends" {
  expect try_offer(needing(14, within_months: 1), ten_days, contract(24, 40, [
    days(24, 40),
  ])).verdict == :qualifies_only(days(31, 31))
}

test "a contract adds nothing after the certificate that it needs has expired" {
  routes: List<Route> = [Route { name: "route", days: 10, credits: [as_mate] }]
  watch: Event = :certificate(Issue { name: "Watch", issued: march(1), expires: march(24) })
  found = try_offer(routes, [watch], contract(21, 40))
  expect "{found.added(0)}" == "4"
}

test "a contract may share the day of changing ships, which counts once, but no more" {
  expect "{try_offer(needing(99), ten_days, each(contract(10, 14), contract(-3, 1))).added(0)}"
    == "4"
  expect each(contract(9, 14), contract(-3, 2), contract(5, 5))
    .add_to(ten_days, march(1)) fails Clash { ship: "Aurora", .. }
}

test "a yard stay in the record goes on if the contract rejoins that ship" {
  routes: List<Route> = [Route { name: "route", days: 21, credits: [at_sea] }]
  events: List<Event> = [join(1, mate), yard(11, 42), leave(11)]
  found = try_offer(routes, events, contract(11, 21, berth: mate))
  expect found.verdict == :falls_short
  expect "{found.with_contract.routes[0].total.earned}" == "10"
}

test "rejoining on the day of leaving gives that day to the contract's rank" {
  routes: List<Route> = [
    Route { name: "route", days: 10, credits: [Credit { ..as_mate, holding: none }] },
  ]
  found = try_offer(routes, ten_days, contract(10, 20, berth: cadet))
  expect "{found.added(0)}" == "-1"
  expect found.without.qualifies() and not found.with_contract.qualifies()
}

// With `first_issue`, the certificate is issued that many days into the contract, or after it.
test "the verdict matches the model's" (
  seek: ModelRoute,
  keep: ModelRoute,
  entries: List<Entry>,
  from: FirstDay,
  extra_days: ExtraDays,
  first_issue: ExtraDays?,
) {
  extended = entries + [Entry { doing: :sailing_as_mate, from, extra_days }]
  to = from + extra_days
  issued = first_issue.map(delay => from + delay)

  var last = to
  while last >= from and not qualifies(seek, keep, issued, extended, last) { last -= 1 }
  var first = last
  while first > from and qualifies(seek, keep, issued, extended, first - 1) { first -= 1 }

  expected: Verdict = if qualifies(seek, keep, issued, entries, to) {
    :not_needed
  } else if last == to {
    :closes_gap(march(first))
  } else if last >= from {
    :qualifies_only(days(first, last))
  } else {
    :falls_short
  }

  certificate = Certificate { name: "Chief", seek: [seek.to_route()], keep: [keep.to_route()] }
  expect outlook(
    certificate,
    with_chief(entries, issued),
    with_chief(extended, issued),
    days(from, to),
  ).verdict == expected
}

fn qualifies(seek: ModelRoute, keep: ModelRoute, issued: Int?, entries: [Entry], day: Int) -> Bool {
  is_issued = issued is some(first) and first <= day
  model.qualifies([if is_issued { keep } else { seek }], entries, day)
}

fn with_chief(entries: [Entry], issued: Int?) -> Career {
  var career = model.career_of(entries)
  if issued is some(first) {
    career.holdings.push(Holding { certificate: "Chief", period: days(first, first + 5) })
  }

  career
}
