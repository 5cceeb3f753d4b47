// The `offer` command: its verdicts, its heading, its lines about certificates, and its refusals.
import json { Tree }
import server/scenarios
import ../main { refresher_warning, refusal, report, run_offer }
import ./inputs {
  certificate, changed, contract, credit, issue, join, leave, period, promotion, record, route,
  rulebook, sample_contract, sample_record, sample_record_expiring, sample_rulebook,
  sample_rulebook_with_refresher, usual_rules, yard,
}

with scenarios

// Verdicts and figures.

test "offer shows what a contract would add" {
  // It has 198 days at sea and 14 in the yard. By its end, the 60 days on Aurora are too old.
  expected = """
    Ana Reyes, as second mate of Polaris, 2027-02-01 to 2027-08-31
    The totals are for the contract's last day.

    Officer of the Watch: qualifies without the contract
      a year in the last five: 616 of 360 days, enough
        days too old to count: 60
        days added by the contract: 198
      three months in the last six: 170 of 90 days, enough
        days too old to count: 506
        days added by the contract: 170

    Chief Mate: the contract closes the gap, from 2027-08-04
      watchkeeping: 567 1/2 of 540 days, enough
        including large ocean ships: 402 of 360 days, enough
        days too old to count: 60
        days added by the contract: 205

    """
  expect run_offer(sample_rulebook(), sample_record(), sample_contract()) == report(expected)
}

test "offer says when a contract is too short, or outlasts a certificate" {
  (end, expected) = each(
    ("2027-08-03", "Chief Mate: the contract doesn't close the gap"),
    ("2028-01-01", "Chief Mate: qualifies from 2027-08-04 to 2027-12-31, but not when"),
    ("2028-01-01", "It isn't valid after 2027-12-31"),
  )
  offered = changed(sample_contract(), "period.to", end)
  expect run_offer(sample_rulebook(), sample_record(), offered).stdout.contains(expected)
}

test "offer says when a contract costs the day that was just enough" {
  cadetship = record([join("2021-02-01", "Aurora", "cadet"), leave("2022-01-26")])
  rejoining = changed(contract("Aurora", "2022-01-26", "2022-01-27", "cadet"), "waters", "inland")
  found = run_offer(sample_rulebook(), cadetship, rejoining).stdout
  expect found.contains("Watch: qualifies without the contract, but not with it\n")
  expect found.contains("days added by the contract: -1\n")
}

test "rejoining as cadet on the day of leaving takes that day from service as mate" {
  as_mate = credit("as mate", `{"sea": {"ranks": ["mate"]}}`)
  rules = rulebook([certificate("Master", [route("service", 39, [as_mate])])])
  served = record([join("2026-12-01", "Aurora"), leave("2027-01-08")])
  expected = """
    Ana Reyes, as cadet of Aurora, 2027-01-08 to 2027-01-31
    The totals are for the contract's last day.

    Master: qualifies without the contract, but not with it
      service: 38 of 39 days, 1 short
        days added by the contract: -1

    """
  expect run_offer(rules, served, contract("Aurora", "2027-01-08", "2027-01-31", "cadet"))
    == report(expected)
}

test "a yard stay goes on into a contract that has her name in other capitals" {
  expected = """
    Ana Reyes, as mate of AURORA, 2027-02-01 to 2027-04-30
    The totals are for the contract's last day.

    Master: the contract doesn't close the gap
      service: 99 of 100 days, 1 short
        days added by the contract: 79

    """
  served =
    record([join("2026-12-01", "Aurora"), yard("2026-12-21", "2027-02-10"), leave("2027-01-05")])
  expect run_offer(usual_rules(), served, contract("AURORA", "2027-02-01", "2027-04-30"))
    == report(expected)
}

fn with_handover() -> Tree {
  rulebook([
    certificate("Master", [route("service", 60, [credit("watchkeeping", handover_days: 3)])]),
  ])
}

test "offer leaves out the contract's handover" {
  expected = """
    Ana Reyes, as mate of Polaris, 2027-02-01 to 2027-02-28
    The totals are for the contract's last day.

    Master: the contract closes the gap, from 2027-02-23
      service: 65 of 60 days, enough
        days added by the contract: 25

    """
  served = record([join("2026-03-01", "Aurora"), leave("2026-04-12")])
  expect run_offer(with_handover(), served, contract("Polaris", "2027-02-01", "2027-02-28"))
    == report(expected)
}

test "a contract that carries on a voyage has no new handover" {
  (ship, from, added) = each(
    ("Aurora", "2027-01-08", 12),
    ("AURORA", "2027-01-09", 12),
    ("Aurora", "2027-01-10", 8),
    ("Polaris", "2027-01-09", 9),
  )
  served = record([join("2027-01-01", "Aurora")])
  expect run_offer(with_handover(), served, contract(ship, from, "2027-01-20")).stdout
    .ends_with("added by the contract: {added}\n")
}

// The heading.

test "offer says that a voyage with no leave ends with its last planned event" {
  expected = """
    Ana Reyes, as mate of Polaris, 2027-03-01 to 2027-03-31
    The totals are for the contract's last day.
    No leave from Aurora is recorded, so that voyage is taken to end on 2027-01-20.

    Master: the contract doesn't close the gap
      service: 82 of 100 days, 18 short
        days added by the contract: 31

    """
  served = record([join("2026-12-01", "Aurora"), promotion("2027-01-20", "chief mate")])
  expect run_offer(usual_rules(), served, contract("Polaris", "2027-03-01", "2027-03-31"))
    == report(expected)
}

test "offer says that a contract starts before today, after any line about a leave" {
  expected = """
    Ana Reyes, as mate of Polaris, 2026-02-01 to 2026-06-30
    The totals are for the contract's last day.
    No leave from Aurora is recorded, so that voyage is taken to end on 2027-01-08.
    The contract starts before today, and is judged as if served from its start.

    Master: the contract closes the gap, from 2026-04-10
      service: 181 of 100 days, enough
        days added by the contract: 150

    """
  served = record([join("2025-01-01", "Aurora"), leave("2025-01-31"), join("2026-12-01", "Aurora")])
  expect run_offer(usual_rules(), served, contract("Polaris", "2026-02-01", "2026-06-30"))
    == report(expected)
}

// A first issue that's only planned.

test "offer says when it judges a certificate whose first issue is only planned" {
  expected = """
    Ana Reyes, as mate of Polaris, 2027-01-08 to 2027-06-30
    The totals are for the contract's last day.

    Master: qualifies from 2027-03-17 to 2027-05-31, but not when the contract ends
      It's judged as already issued, since the record plans that for 2027-06-01.
      recent: 205 of 360 days, 155 short
        days added by the contract: 174

    """
  served = record([
    join("2026-01-01", "Aurora"),
    leave("2026-01-31"),
    issue("Master", "2027-06-01", "2032-05-31"),
  ])
  expect run_offer(usual_rules(), served, contract("Polaris", "2027-01-08", "2027-06-30"))
    == report(expected)
}

test "an offer goes by the routes for seeking until a planned first issue" {
  (to_seek, from) = each((150, "2027-06-30"), (10, "2027-02-10"), (999, "2027-08-01"))
  expected = """
    Ana Reyes, as mate of Borealis, 2027-02-01 to 2027-08-31
    The totals are for the contract's last day.

    Master: the contract closes the gap, from {from}
      It's judged as already issued, since the record plans that for 2027-08-01.
      recent: 212 of 30 days, enough
        days added by the contract: 212
      On the day it expires, enough will count with the contract, but not without.

    """
  rules = rulebook([certificate("Master", [route("sea time", to_seek)], [route("recent", 30)])])
  served = record([issue("Master", "2027-08-01", "2032-07-31")])
  expect run_offer(rules, served, contract("Borealis", "2027-02-01", "2027-08-31"))
    == report(expected)
}

// Expiries and lapses.

test "offer says whether a contract leaves enough service to renew at the expiry" {
  (expiry, expected) = each(
    ("2029-12-31", "enough will count with the contract, but not without"),
    ("2031-12-31", "too little will still count"),
  )
  expect run_offer(sample_rulebook(), sample_record_expiring(expiry), sample_contract()).stdout
    .contains(expected)
}

test "offer doesn't promise a renewal by a route that needs a certificate she lacks" {
  (rules, served) = (sample_rulebook_with_refresher(30), sample_record_expiring("2031-12-31"))
  found = run_offer(rules, served, sample_contract()).stdout
  expect not found.contains("enough will count with the contract")
  expect found.contains(refresher_warning)
}

fn lapse(from: Str, to: Str) -> Text {
  "  It isn't valid from {from} to {to}, so service on those days that needs it isn't counted.\n"
}

test "offer gives each lapse that ends during the contract" {
  events: List<Tree> = [
    issue("Master", "2022-01-01", "2026-12-31"),
    issue("Master", "2027-02-11", "2027-02-28"),
    issue("Master", "2027-03-01", "2027-03-31"),
    issue("Master", "2027-08-01", "2032-07-31"),
  ]
  expected = "last day.\n\nMaster: qualifies without the contract\n"
    + lapse("2027-02-01", "2027-02-10")
    + lapse("2027-04-01", "2027-07-31")
    + "\nPilot: the contract doesn't close the gap\n"
    + "  service: 80 of 150 days, 70 short\n"
    + "    days added by the contract: 80\n"
  rules = rulebook([
    certificate("Master"),
    certificate("Pilot", [route("service", 150, [credit("watchkeeping", holding: "Master")])]),
  ])
  served = record(each(events, events.reversed()))
  expect run_offer(rules, served, contract("Borealis", "2027-02-01", "2027-08-31")).stdout
    .ends_with(expected)
}

test "a lapse comes after the routes, and before the line about one that lasts" {
  served = record([
    issue("Master", "2022-01-01", "2027-03-31"),
    issue("Master", "2027-08-01", "2027-08-30"),
  ])
  expected = "    days added by the contract: 212\n"
    + lapse("2027-04-01", "2027-07-31")
    + "  It isn't valid after 2027-08-30, so later service that needs it isn't counted.\n"
  expect run_offer(usual_rules(), served, contract("Borealis", "2027-02-01", "2027-08-31")).stdout
    .ends_with(expected)
}

test "a prerequisite that lapses twice leaves only a while in which to qualify" {
  watchkeeping =
    route("watchkeeping", 40, [credit("at sea", holding: "Mate")], prerequisites: ["Mate"])
  rules = rulebook([certificate("Mate"), certificate("Master", [watchkeeping])])
  served =
    record([issue("Mate", "2022-03-01", "2027-02-28"), issue("Mate", "2027-03-11", "2027-04-10")])
  expected = """
    Ana Reyes, as mate of Polaris, 2027-02-01 to 2027-04-30
    The totals are for the contract's last day.

    Mate: qualifies without the contract
      It isn't valid from 2027-03-01 to 2027-03-10, so service on those days that needs it isn't counted.
      It isn't valid after 2027-04-10, so later service that needs it isn't counted.

    Master: qualifies from 2027-03-22 to 2027-04-10, but not when the contract ends
      watchkeeping: 59 of 40 days, enough
        needs a valid Mate certificate
        days added by the contract: 59

    """
  expect run_offer(rules, served, contract("Polaris", "2027-02-01", "2027-04-30"))
    == report(expected)
}

// Refusals.

test "a contract that can't be served is refused" {
  (offered, message) = each(
    (changed(sample_contract(), "waters", "deep sea"), `the rulebook has no waters "deep sea"`),
    (
      changed(sample_contract(), "period.from", "2026-09-29"),
      "the contract overlaps service aboard Meridian, 2026-01-10 to 2026-09-30",
    ),
    (
      changed(sample_contract(), "yard_stays.0", period("2028-05-03", "2028-05-16")),
      "contract: a yard stay has to start during the contract",
    ),
  )
  expect run_offer(sample_rulebook(), sample_record(), offered) == refusal(message)
}

test "a planned split lengthens a voyage that has no leave, so a contract from today is refused" {
  rules = rulebook([certificate("Master", [route("service", 100)])])
  served = record([join("2026-12-01", "Aurora"), leave("2027-01-08"), join("2027-01-09", "Aurora")])
  expect run_offer(rules, served, contract("Polaris", "2027-01-08", "2027-03-31"))
    == refusal("the contract overlaps service aboard Aurora, 2026-12-01 to 2027-01-09")
}

test "a contract's yard stay takes no ship" {
  offered = changed(sample_contract(), "yard_stays.0.ship", "Polaris")
  found = run_offer(sample_rulebook(), sample_record(), offered)
  expect found.exit_code == 1 and found.stderr.contains(`"yard_stays[0]"`)
}
