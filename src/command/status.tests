// The `status` command: its totals, and its warning about a certificate's expiry.
import server/scenarios
import ../main { master_status, refresher_warning, report, run_status }
import ./inputs {
  certificate, credit, extended, issue, join, leave, promotion, record, route, rulebook,
  sample_record, sample_record_expiring, sample_rulebook, sample_rulebook_with_refresher,
}

with scenarios

test "status shows what can be kept or sought" {
  // With the certificate, she has 60 days on Aurora, 184 on Kittiwake, and on Meridian 204 on the
  // ocean, 30 on the coast and 30 in the yard, of which 5 were on a course.
  expected = """
    Ana Reyes, on 2027-01-08

    Officer of the Watch: can be kept (expires 2027-12-31)
      a year in the last five: 478 of 360 days, enough
      three months in the last six: 84 of 90 days, 6 short
        days too old to count: 394

    Chief Mate: can't be sought
      watchkeeping: 422 1/2 of 540 days, 118 short
        including large ocean ships: 264 of 360 days, 96 short

    """
  expect run_status(sample_rulebook(), sample_record()) == report(expected)
}

test "status answers for other days" {
  (today, expected) = each(
    ("2022-01-25", "Watch: can't be sought\n"),
    ("2022-01-26", "Watch: can be sought\n"),
    ("2022-01-26", "needs a valid Officer of the Watch"),
    ("2028-01-01", "can be renewed (expired 2027-12-31)"),
  )
  expect run_status(sample_rulebook(), sample_record(), today).stdout.contains(expected)
}

// Handovers.

test "a promotion starts no handover, and a short voyage is all handover" {
  service = route("service", 60, [credit("watchkeeping", handover_days: 3)])
  served = record([
    join("2026-03-01", "Aurora", "cadet"),
    promotion("2026-04-01", "mate"),
    leave("2026-04-30"),
    join("2026-06-01", "Kittiwake"),
    leave("2026-06-02"),
  ])
  expect run_status(rulebook([certificate("Master", [service])]), served)
    == master_status("can't be sought\n  service: 58 of 60 days, 2 short")
}

test "another credit may pay for a handover, but not toward the minimum" {
  service = route("service", 29, [
    credit("watchkeeping", min_days: 30, handover_days: 3),
    credit("aboard", rate: "1/2"),
  ])
  served = record([join("2026-03-01", "Aurora"), leave("2026-03-31")])
  expected = """
    can't be sought
      service: 29 1/2 of 29 days, enough
        including watchkeeping: 28 of 30 days, 2 short
    """
  expect run_status(rulebook([certificate("Master", [service])]), served) == master_status(expected)
}

test "a handover isn't among the days too old to count" {
  service = route("service", 20, [credit("watchkeeping", handover_days: 5)], within_months: 12)
  served = record([join("2026-01-01", "Aurora"), leave("2026-01-31")])
  expected = """
    can be sought
      service: 23 of 20 days, enough
        days too old to count: 3
    """
  expect run_status(rulebook([certificate("Master", [service])]), served) == master_status(expected)
}

// The warning about expiry.

test "status warns of a certificate that can be kept, and not of one that has expired" {
  rules = rulebook([
    certificate("Mate", keep: [route("recent", 100, within_months: 12)]),
    certificate("Tanker", keep: [route("recent", 30, within_months: 6)]),
  ])
  served = record([
    join("2026-03-01", "Aurora"),
    leave("2026-06-28"),
    issue("Mate", "2022-07-01", "2027-06-30"),
    issue("Tanker", "2022-01-01", "2026-12-31"),
  ])
  expected = """
    Ana Reyes, on 2027-01-08

    Mate: can be kept (expires 2027-06-30)
      recent: 120 of 100 days, enough
      Without more service, too little will still count on the day it expires.

    Tanker: can't be renewed (expired 2026-12-31)
      recent: 0 of 30 days, 30 short
        days too old to count: 120

    """
  expect run_status(rules, served) == report(expected)
}

test "status warns of a prerequisite that is valid today, but expires first" {
  by_course = route("by a course", 100, within_months: 60, prerequisites: ["Refresher"])
  rules = rulebook([certificate("Refresher"), certificate("Mate", keep: [by_course])])
  served = record([
    join("2026-03-01", "Aurora"),
    leave("2026-06-28"),
    issue("Mate", "2022-07-01", "2027-06-30"),
    issue("Refresher", "2022-06-30", "2027-06-29"),
  ])
  expected = """
    Ana Reyes, on 2027-01-08

    Refresher: can be kept (expires 2027-06-29)

    Mate: can be kept (expires 2027-06-30)
      by a course: 120 of 100 days, enough
      On the day it expires, each route with enough service will lack a certificate:
        by a course: needs a valid Refresher certificate

    """
  expect run_status(rules, served) == report(expected)
}

test "status warns of service that will be too old by the expiry" {
  expect run_status(sample_rulebook(), sample_record_expiring("2029-12-31")).stdout
    .contains("too little will still count")
}

test "a route that needs a certificate she lacks doesn't hide the expiry warning" {
  expect run_status(sample_rulebook_with_refresher(0), sample_record_expiring("2029-12-31")).stdout
    .contains(refresher_warning)
}

test "status warns unless a route's certificate will be valid on the day of expiry" {
  last_day = each("2029-12-30", "2029-12-31")
  refresher = issue("Refresher", "2026-12-01", last_day)
  served = extended(sample_record_expiring("2029-12-31"), "events", refresher)
  expect run_status(sample_rulebook_with_refresher(0), served).stdout.contains(refresher_warning)
    == (last_day == "2029-12-30")
}

test "status doesn't warn of an expiry if an issue for life is planned by then" {
  issued = each("2029-12-31", "2030-01-01")
  for_life = issue("Officer of the Watch", issued)
  served = extended(sample_record_expiring("2029-12-31"), "events", for_life)
  expect run_status(sample_rulebook(), served).stdout.contains("too little will still count")
    == (issued == "2030-01-01")
}
