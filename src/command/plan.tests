// The `plan` command: its runs, then its tours, and then its applications.
import json { Tree }
import server/scenarios
import ../main { conflict, refusal, report, run_plan }
import ./inputs {
  application, certificate, changed, contract, credit, issue, join, leave, period, plan, posting,
  record, rotation, route, rulebook, sample_plan, sample_record, sample_rulebook,
}

with scenarios

fn asking_nothing() -> Tree { rulebook([certificate("Master")]) }

fn asking_in_a_year(days: Int) -> Tree {
  rulebook([certificate("Master", [route("service", days, within_months: 12)])])
}

test "plan shows the sample rotation, and when to apply" {
  // Two tours give the 180 days that make up for the 118 short and the 60 that grow too old. The
  // new certificate has no service of its own until the four tours that follow.
  expected = """
    Ana Reyes, from 2027-01-08 to 2030-12-31

    Officer of the Watch
      2027-01-08 to 2030-12-31: can be kept
      apply on 2027-10-01: issued 2027-10-31, expires 2032-10-30

    Chief Mate
      2027-01-08 to 2027-10-25: can't be sought
      2027-10-26 to 2027-11-24: can be sought
      2027-11-25 to 2029-10-16: can't be kept
        on 2027-11-25:
          a year in the last five: 0 of 360 days, 360 short
      2029-10-17 to 2030-12-31: can be kept
      apply on 2027-10-26: issued 2027-11-25, expires 2032-11-24

    """
  expect run_plan(sample_rulebook(), sample_record(), sample_plan()) == report(expected)
}

// Runs.

test "plan says when the chance to apply ends" {
  expected = """
    Ana Reyes, from 2027-01-08 to 2027-04-30

    Master
      2027-01-08 to 2027-03-20: can be sought
      2027-03-21 to 2027-04-30: can't be sought
        on 2027-03-21:
          service: 99 of 100 days, 1 short
            days too old to count: 21
        on 2027-04-30:
          service: 59 of 100 days, 41 short
            days too old to count: 61

    """
  served = record([join("2026-03-01", "Aurora"), leave("2026-06-28")])
  expect run_plan(asking_in_a_year(100), served, plan("2027-04-30")) == report(expected)
}

test "a plan may end today, but no earlier" {
  expected = """
    Ana Reyes, from 2027-01-08 to 2027-01-08

    Master
      2027-01-08 to 2027-01-08: can be sought

    """
  expect run_plan(asking_nothing(), record([]), plan("2027-01-08")) == report(expected)
  expect run_plan(asking_nothing(), record([]), plan("2027-01-07"))
    == refusal("the plan ends on 2027-01-07, which is before today")
}

// Tours.

test "a rotation's yard stay doesn't repeat, but reaches into the next tour" {
  service = route("service", 60, [
    credit("at sea", min_days: 50),
    credit("in the yard", `{"yard": {}}`, rate: "1/2"),
  ])
  first_tour = contract("Polaris", "2027-02-01", "2027-03-02", yard_stays: [
    period("2027-02-26", "2027-03-16"),
  ])
  ahead = plan("2027-06-30", [posting(first_tour, rotation(3, 10))])
  expected = """
    Ana Reyes, from 2027-01-08 to 2027-06-30

    Master
      2027-01-08 to 2027-04-25: can't be sought
      2027-04-26 to 2027-06-30: can be sought

    """
  expect run_plan(rulebook([certificate("Master", [service])]), record([]), ahead)
    == report(expected)
}

test "plan leaves out each tour's handover, unless there are no days off" {
  (days_off, eve, applied, last_sought, issued) = each(
    (28, "2027-09-24", "2027-09-25", "2027-10-24", "2027-10-25"),
    (0, "2027-05-23", "2027-05-24", "2027-06-22", "2027-06-23"),
  )
  expected = """
    Ana Reyes, from 2027-01-08 to 2027-12-31

    Master
      2027-01-08 to {eve}: can't be sought
      {applied} to {last_sought}: can be sought
      {issued} to 2027-12-31: can be kept
      apply on {applied}: issued {issued}, never expires

    """
  ahead = plan(
    "2027-12-31",
    [posting(contract("Polaris", "2027-02-01", "2027-02-28"), rotation(6, days_off))],
    [application("Master", 30)],
  )
  service = route("service", 110, [credit("watchkeeping", handover_days: 3)])
  expect run_plan(rulebook([certificate("Master", [service])]), record([]), ahead)
    == report(expected)
}

test "a posting that starts today carries on a voyage with no leave" {
  master = certificate(
    "Master",
    [route("service", 100)],
    [route("recent", 20, [credit("at sea", holding: "Master")], within_months: 60)],
  )
  ahead = plan(
    "2027-03-31",
    [posting(contract("Aurora", "2027-01-08", "2027-03-15"))],
    [application("Master", 7, valid_months: 60)],
  )
  expected = """
    Ana Reyes, from 2027-01-08 to 2027-03-31
    No leave from Aurora is recorded, so that voyage is taken to end on 2027-01-08.

    Master
      2027-01-08 to 2027-02-07: can't be sought
      2027-02-08 to 2027-02-14: can be sought
      2027-02-15 to 2027-03-05: can't be kept
        on 2027-02-15:
          recent: 1 of 20 days, 19 short
      2027-03-06 to 2027-03-31: can be kept
      apply on 2027-02-08: issued 2027-02-15, expires 2032-02-14

    """
  expect run_plan(rulebook([master]), record([join("2026-11-01", "Aurora")]), ahead)
    == report(expected)
}

test "with no posting, a voyage with no leave ends today and gives no day to apply on" {
  ahead = plan("2027-11-10", applications: [application("Master", 30, valid_months: 60)])
  expected = """
    Ana Reyes, from 2027-01-08 to 2027-11-10
    No leave from Aurora is recorded, so that voyage is taken to end on 2027-01-08.

    Master
      2027-01-08 to 2027-11-10: can't be sought
        on 2027-11-10:
          service: 59 of 100 days, 41 short
            days too old to count: 10
      no day to apply on

    """
  expect run_plan(asking_in_a_year(100), record([join("2026-11-01", "Aurora")]), ahead)
    == report(expected)
}

test "a tour that can't be served is refused, even after the plan ends" {
  until = each("2027-12-31", "2027-01-08")
  (from, tours, days_off, message) = each(
    ("2027-02-01", 3, 30, "the contract overlaps service aboard Aurora, 2027-06-10 to 2027-07-31"),
    ("2027-01-07", 1, 0, "a tour of Polaris starts on 2027-01-07, which is before today"),
    ("2027-02-01", 500, 6000, "a tour of Polaris would end after 9999-12-31"),
    ("2027-02-01", 0, 0, `plan: "postings[0].rotation.tours": must be 1 to 500`),
    ("2027-02-01", 501, 0, `plan: "postings[0].rotation.tours": must be 1 to 500`),
    ("2027-02-01", 2, -1, `plan: "postings[0].rotation.days_off": must be at least 0`),
  )
  ahead = plan(until, [posting(contract("Polaris", from, "2027-03-02"), rotation(tours, days_off))])
  booked = record([join("2027-06-10", "Aurora"), leave("2027-07-31")])
  expect run_plan(asking_in_a_year(100), booked, ahead) == refusal(message)
}

test "of two tours that overlap, the one that starts later is refused" {
  ahead = plan("2027-12-31", [
    posting(contract("Vega", "2027-02-15", "2027-02-16")),
    posting(contract("Polaris", "2027-02-01", "2027-02-10"), rotation(2, 0)),
  ])
  expect run_plan(asking_nothing(), record([]), ahead)
    == refusal("the contract overlaps service aboard Polaris, 2027-02-01 to 2027-02-20")
}

test "a tour may come between two that have no days off, as the later one isn't written in yet" {
  ahead = plan("2027-12-31", [
    posting(contract("Polaris", "2027-02-01", "2027-02-10"), rotation(2, 0)),
    posting(contract("Vega", "2027-02-10", "2027-02-11")),
  ])
  expect run_plan(asking_in_a_year(21), record([]), ahead).stdout
    .ends_with("service: 20 of 21 days, 1 short\n")
}

test "a tour is refused for a name or a field, as a contract is" {
  (path, message) = each(
    ("postings.0.contract.waters", `the rulebook has no waters "deep sea"`),
    (
      "postings.0.rotation.off",
      `plan: "postings[0].rotation": line 1: the name at column 202 isn't allowed here. Did you mean days_off?`,
    ),
  )
  ahead =
    plan("2027-12-31", [posting(contract("Polaris", "2027-02-01", "2027-02-10"), rotation(2, 0))])
  expect run_plan(asking_nothing(), record([]), changed(ahead, path, "deep sea"))
    == refusal(message)
}

// Applications.

test "one application makes way for another that's listed before it" {
  as_mate = credit("as mate", `{"sea": {"ranks": ["mate"]}}`, holding: "Mate")
  rules = rulebook([
    certificate("Mate", [route("cadetship", 40)]),
    certificate("Master", [route("watchkeeping", 45, [as_mate], prerequisites: ["Mate"])]),
  ])
  served = record([join("2026-12-01", "Aurora", "cadet"), leave("2026-12-30")])
  ahead = plan(
    "2027-05-10",
    [
      posting(contract("Polaris", "2027-02-20", "2027-03-21"), rotation(2, 14)),
      posting(contract("Aurora", "2027-02-01", "2027-02-14", "cadet")),
    ],
    [application("Master", 30), application("Mate", 19, valid_months: 12)],
  )
  expected = """
    Ana Reyes, from 2027-01-08 to 2027-05-10

    Mate
      2027-01-08 to 2027-02-09: can't be sought
      2027-02-10 to 2027-02-28: can be sought
      2027-03-01 to 2027-05-10: can be kept
      apply on 2027-02-10: issued 2027-03-01, expires 2028-02-29

    Master
      2027-01-08 to 2027-04-27: can't be sought
      2027-04-28 to 2027-05-10: can be sought
      apply on 2027-04-28: issued 2027-05-28, never expires

    """
  expect run_plan(rules, served, ahead) == report(expected)
}

test "a certificate is renewed twice, and counts for nothing while it has lapsed" {
  as_mate = credit("as mate", holding: "Mate")
  rules = rulebook([
    certificate("Mate", keep: [route("recent", 30, within_months: 12)]),
    certificate("Master", [route("watchkeeping", 70, [as_mate], prerequisites: ["Mate"])]),
  ])
  ahead = plan(
    "2027-06-30",
    [posting(contract("Polaris", "2027-01-10", "2027-04-30"))],
    [
      application("Mate", 20, valid_months: 1, not_before: "2027-03-11"),
      application("Mate", 10, valid_months: 60, not_before: "2027-05-01"),
    ],
  )
  expected = """
    Ana Reyes, from 2027-01-08 to 2027-06-30

    Mate
      2027-01-08 to 2027-02-07: can't be kept
      2027-02-08 to 2027-02-28: can be kept
      2027-03-01 to 2027-03-30: can be renewed
      2027-03-31 to 2027-04-30: can be kept
      2027-05-01 to 2027-05-10: can be renewed
      2027-05-11 to 2027-06-30: can be kept
      apply on 2027-03-11: issued 2027-03-31, expires 2027-04-30
      apply on 2027-05-01: issued 2027-05-11, expires 2032-05-10

    Master
      2027-01-08 to 2027-04-18: can't be sought
      2027-04-19 to 2027-04-30: can be sought
      2027-05-01 to 2027-05-10: can't be sought
        on 2027-05-01:
          watchkeeping: 81 of 70 days, enough
            needs a valid Mate certificate
      2027-05-11 to 2027-06-30: can be sought

    """
  expect run_plan(rules, record([issue("Mate", "2022-03-01", "2027-02-28")]), ahead)
    == report(expected)
}

test "a renewal is never made if too much has grown old by its first allowed day" {
  mate = certificate("Mate", [route("service", 100)], [route("recent", 100, within_months: 12)])
  served = record([join("2026-03-01", "Aurora"), leave("2026-06-28")])
  ahead = plan("2027-03-31", applications: [
    application("Mate", 23, valid_months: 1),
    application("Mate", 5, valid_months: 60, not_before: "2027-03-21"),
  ])
  expected = """
    Ana Reyes, from 2027-01-08 to 2027-03-31

    Mate
      2027-01-08 to 2027-01-30: can be sought
      2027-01-31 to 2027-02-28: can be kept
      2027-03-01 to 2027-03-20: can be renewed
      2027-03-21 to 2027-03-31: can't be renewed
        on 2027-03-21:
          recent: 99 of 100 days, 1 short
            days too old to count: 21
        on 2027-03-31:
          recent: 89 of 100 days, 11 short
            days too old to count: 31
      apply on 2027-01-08: issued 2027-01-31, expires 2027-02-28
      no day to apply on

    """
  expect run_plan(rulebook([mate]), served, ahead) == report(expected)
}

test "an issue that lasts to the calendar's last day never expires" {
  (applying, issued) = each(
    (application("Master", 1, valid_months: 12), "9999-01-01"),
    (application("Master", 365), "9999-12-31"),
  )
  expect run_plan(
    asking_nothing(),
    record([]),
    plan("9999-12-31", [], [applying]),
    "9998-12-31",
  ).stdout
    .ends_with("9999-12-31: can be kept\n  apply on 9998-12-31: issued {issued}, never expires\n")
}

test "an application is refused for a name, a number or a date past the calendar" {
  (name, wait_days, valid_months, message) = each(
    ("master", 7, 60, `the rulebook has no certificate "master"`),
    ("Master", 0, 60, `plan: "applications[0].wait_days": must be at least 1`),
    ("Master", 7, 0, `plan: "applications[0].valid_months": must be at least 1`),
    ("Master", Int.max_value(), 60, "the Master certificate would be issued after 9999-12-31"),
    ("Master", 7, Int.max_value(), "the Master certificate would expire after 9999-12-31"),
  )
  ahead = plan("2027-12-31", [], [application(name, wait_days, valid_months)])
  expect run_plan(asking_nothing(), record([]), ahead) == refusal(message)
}

test "a plan is refused if an issue that expires would follow one for life" {
  (for_life, for_five_years) =
    (application("Master", 1), application("Master", 7, valid_months: 60))
  until = each("2027-12-31", "2027-01-08")
  (events, applications, first, later): (List<Tree>, List<Tree>, Str, Str) = each(
    ([issue("Master", "2020-01-01")], [for_five_years], "2020-01-01", "2027-01-15"),
    ([issue("Master", "2030-01-01", "2034-12-31")], [for_life], "2027-01-09", "2030-01-01"),
    ([], [for_five_years, for_life], "2027-01-09", "2027-01-15"),
  )
  expect run_plan(asking_nothing(), record(events), plan(until, [], applications))
    == conflict(first, later)
}
