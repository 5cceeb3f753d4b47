// The `explain` command.
import json { Tree }
import server/scenarios
import ../main { refusal, report, run_explain }
import ./inputs {
  certificate, changed, credit, issue, join, leave, new_waters, record, route, rulebook,
  sample_record, sample_rulebook, training, usual_rules, yard,
}

with scenarios

test "explain accounts for every day served" {
  expected = """
    Ana Reyes, on 2027-03-01

    Chief Mate: watchkeeping
      2021-02-01 to 2022-01-31, cadet of Aurora (24000 GT), ocean
        365 days of a kind that isn't accepted
      2022-02-01 to 2022-02-14, third mate of Aurora (24000 GT), ocean
        14 days without a valid Officer of the Watch certificate
      2022-02-15 to 2022-03-01, third mate of Aurora (24000 GT), ocean
        15 days too old to count
      2022-03-02 to 2022-04-15, third mate of Aurora (24000 GT), ocean
        45 days x 1 = 45 (large ocean ships)
      2023-03-01 to 2023-08-31, third mate of Kittiwake (1600 GT), coastal
        184 days x 2/3 = 122 2/3 (other seagoing ships)
      2026-01-10 to 2026-03-31, third mate of Meridian (41000 GT), ocean
        81 days x 1 = 81 (large ocean ships)
      2026-04-01 to 2026-04-12, third mate of Meridian (41000 GT), in the yard
        12 days x 1/2 = 6 (in the yard)
      2026-04-13 to 2026-04-17, bridge simulator
        5 days x 2/3 = 3 1/3 (simulator)
      2026-04-13 to 2026-04-17, third mate of Meridian (41000 GT), in the yard
        5 days counted on another line
      2026-04-18 to 2026-04-30, third mate of Meridian (41000 GT), in the yard
        13 days x 1/2 = 6 1/2 (in the yard)
      2026-05-01 to 2026-05-31, third mate of Meridian (41000 GT), ocean
        31 days x 1 = 31 (large ocean ships)
      2026-06-01 to 2026-08-31, second mate of Meridian (41000 GT), ocean
        92 days x 1 = 92 (large ocean ships)
      2026-09-01 to 2026-09-30, second mate of Meridian (41000 GT), coastal
        30 days x 2/3 = 20 (other seagoing ships)

    """
  expect run_explain("Chief Mate", sample_rulebook(), sample_record(), "2027-03-01")
    == report(expected)
  expect run_explain("Master", sample_rulebook(), sample_record())
    == refusal(`the rulebook has no certificate "Master"`)
}

test "explain goes by waters, tonnage and age, and gives a shared day to the better rate" {
  credits: List<Tree> = [
    credit("ocean", `{"sea": {"waters": ["ocean"]}}`),
    credit("small coasters", `{"sea": {"waters": ["coastal"], "max_gross_tonnage": 3000}}`, "2/3"),
    changed(credit("simulator", `{"training": ["radar"]}`), "rate", 0.75),
  ]
  rules = rulebook(
    [certificate("Master", [route("service", 60, credits, within_months: 12)])],
    courses: ["radar"],
  )
  served = record([
    join("2026-01-01", "Aurora", tons: 3000),
    new_waters("2026-01-21", "coastal"),
    training("radar", "2026-01-28", "2026-02-02"),
    leave("2026-01-31"),
    join("2026-03-01", "Borealis", tons: 3001, waters: "coastal"),
    leave("2026-03-05"),
  ])
  expected = """
    Ana Reyes, on 2027-01-08

    Master: service
      2026-01-01 to 2026-01-08, mate of Aurora (3000 GT), ocean
        8 days too old to count
      2026-01-09 to 2026-01-20, mate of Aurora (3000 GT), ocean
        12 days x 1 = 12 (ocean)
      2026-01-21 to 2026-01-27, mate of Aurora (3000 GT), coastal
        7 days x 2/3 = 4 2/3 (small coasters)
      2026-01-28 to 2026-02-02, radar
        6 days x 3/4 = 4 1/2 (simulator)
      2026-01-28 to 2026-01-31, mate of Aurora (3000 GT), coastal
        4 days counted on another line
      2026-03-01 to 2026-03-05, mate of Borealis (3001 GT), coastal
        5 days of a kind that isn't accepted

    """
  expect run_explain("Master", rules, served) == report(expected)
}

test "explain refuses a certificate that the rulebook doesn't list" {
  served = record([join("2026-03-01", "Aurora"), leave("2026-06-28")])
  expect run_explain("Pilot", rulebook([certificate("Master", [route("service", 100)])]), served)
    == refusal(`the rulebook has no certificate "Pilot"`)
}

test "explain asks no service of a certificate that's held for life" {
  served = record([issue("Master", "2010-06-01"), join("2026-12-01", "Aurora")])
  expected = """
    Ana Reyes, on 2027-01-08
    No leave from Aurora is recorded, so that voyage is taken to end on 2027-01-08.

    Master: no service is needed

    """
  expect run_explain("Master", usual_rules(), served) == report(expected)
}

test "explain shows each credit's handover, even on a day that the old ship pays for" {
  service = route("service", 60, [
    credit("watchkeeping", handover_days: 3),
    credit("in the yard", `{"yard": {}}`, rate: "1/2", handover_days: 1),
  ])
  served = record([
    join("2026-03-01", "Aurora"),
    yard("2026-03-01", "2026-03-02"),
    leave("2026-03-10"),
    join("2026-03-10", "Kittiwake"),
    leave("2026-03-20"),
  ])
  expected = """
    Ana Reyes, on 2027-01-08

    Master: service
      2026-03-01 to 2026-03-01, mate of Aurora (5000 GT), in the yard
        1 day of handover
      2026-03-02 to 2026-03-02, mate of Aurora (5000 GT), in the yard
        1 day x 1/2 = 1/2 (in the yard)
      2026-03-03 to 2026-03-03, mate of Aurora (5000 GT), ocean
        1 day of handover
      2026-03-04 to 2026-03-10, mate of Aurora (5000 GT), ocean
        7 days x 1 = 7 (watchkeeping)
      2026-03-10 to 2026-03-12, mate of Kittiwake (5000 GT), ocean
        3 days of handover
      2026-03-13 to 2026-03-20, mate of Kittiwake (5000 GT), ocean
        8 days x 1 = 8 (watchkeeping)

    """
  expect run_explain("Master", rulebook([certificate("Master", [service])]), served)
    == report(expected)
}

test "explain names a missing certificate, and not the handover that passes meanwhile" {
  service = route("service", 60, [credit("watchkeeping", holding: "Mate", handover_days: 5)])
  rules = rulebook([certificate("Mate"), certificate("Master", [service])])
  served = record([join("2026-03-01", "Aurora"), issue("Mate", "2026-03-04"), leave("2026-03-10")])
  expected = """
    Ana Reyes, on 2027-01-08

    Master: service
      2026-03-01 to 2026-03-03, mate of Aurora (5000 GT), ocean
        3 days without a valid Mate certificate
      2026-03-04 to 2026-03-05, mate of Aurora (5000 GT), ocean
        2 days of handover
      2026-03-06 to 2026-03-10, mate of Aurora (5000 GT), ocean
        5 days x 1 = 5 (watchkeeping)

    """
  expect run_explain("Master", rules, served) == report(expected)
}
