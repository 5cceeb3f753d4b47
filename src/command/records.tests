// What a record means to every command: its yard stays, a missing leave, and its issues.
import json { Tree }
import server/scenarios
import ../main { conflict, master_status, refusal, report, run_explain, run_offer, run_status }
import ./inputs { contract, issue, join, leave, record, sample_contract, usual_rules, yard }

with scenarios

// Yard stays.

test "a yard stay goes on if she's rejoined in other capitals, but under no other name" {
  (first, second, total) = each(
    ("Aurora", "AURORA", "can't be sought\n  service: 10 of 100 days, 90 short"),
    ("Åsa II", "ÅSA ii", "can't be sought\n  service: 10 of 100 days, 90 short"),
    ("Åsa", "åsa", "can be sought\n  service: 110 of 100 days, enough"),
    ("Aurora", "Aurora ", "can be sought\n  service: 110 of 100 days, enough"),
  )
  served = record([
    join("2026-01-01", first),
    yard("2026-01-11", "2026-04-30"),
    leave("2026-01-20"),
    join("2026-01-21", second),
    leave("2026-04-30"),
  ])
  expect run_status(usual_rules(), served) == master_status(total)
}

// She changes from Aurora to Borealis overnight, and leaves Borealis as her yard stay ends.
fn with_stay_of(ship: Str, from: Str) -> Tree {
  record([
    join("2026-01-01", "Aurora"),
    leave("2026-01-31"),
    join("2026-02-01", "Borealis"),
    yard(from, "2026-04-30", ship),
    leave("2026-04-30"),
  ])
}

test "a yard stay is refused if it would go to a ship other than the one that it names" {
  served = with_stay_of("Borealis", "2026-01-25")
  expected =
    refusal("a yard stay from 2026-01-25 names Borealis, but the seafarer is aboard Aurora then")
  expect run_status(usual_rules(), served) == expected
  expect run_explain("Master", usual_rules(), served) == expected
  expect run_offer(usual_rules(), served, sample_contract()) == expected
}

test "a yard stay may name its ship in any capitals" {
  expect run_status(usual_rules(), with_stay_of(each("Borealis", "BOREALIS"), "2026-02-01"))
    == master_status("can't be sought\n  service: 31 of 100 days, 69 short")
}

// A voyage with no leave.

test "status and explain say that a voyage has no leave" {
  served = record([join("2024-01-01", "Aurora")])
  heading = """
    Ana Reyes, on 2027-01-08
    No leave from Aurora is recorded, so that voyage is taken to end on 2027-01-08.


    """
  expect run_status(usual_rules(), served)
    == report(heading + "Master: can be sought\n  service: 1104 of 100 days, enough\n")
  expect run_explain("Master", usual_rules(), served).stdout
    .starts_with(heading + "Master: service\n")
}

// Issues for life.

test "a certificate that's held for life can be kept with no service" {
  served = record([issue("Master", "2010-06-01")])
  expect run_status(usual_rules(), served) == master_status("can be kept (never expires)")
  expect run_offer(usual_rules(), served, contract("Polaris", "2027-03-01", "2027-03-31")).stdout
    .ends_with("last day.\n\nMaster: qualifies without the contract\n")
}

test "an issue that expires is refused after one for life, even if it's only planned" {
  (issued, expires) = each(("2021-01-01", "2025-12-31"), ("2030-01-01", "2034-12-31"))
  events: List<Tree> = [
    issue("Master", issued, expires),
    each(issue("Master", "2020-01-01"), issue("Master", "2020-01-01", "9999-12-31")),
  ]
  expect run_status(usual_rules(), record(each(events, events.reversed())))
    == conflict("2020-01-01", issued)
}

test "an issue for life may follow any other, or share its day" {
  served = record([
    issue("Master", "2015-01-01", "2019-12-31"),
    issue("Master", "2020-01-01"),
    issue("Master", "2020-01-01", "2024-12-31"),
    issue("Master", "2025-01-01", "9999-12-31"),
  ])
  expect run_status(usual_rules(), served) == master_status("can be kept (never expires)")
}
