// These run the real command on the files in samples/. The figures were worked out by hand.
import json { Tree }
import server/scenarios { CommandResult, run_command, write_file }

const rulebook: Str = embed "../samples/rulebook.json"
const record: Str = embed "../samples/record.json"
const contract: Str = embed "../samples/contract.json"

fn with_samples(scene: fn()) {
  scenarios.run(
    main,
    autostart: false,
    files: [("rulebook", rulebook), ("record", record), ("contract", contract)],
    scene,
  )
}

fn seatime(command: Str, today: Str = "2027-01-08") -> CommandResult {
  run_command("{command} --rulebook rulebook --record record --today {today}")
}

const usual_today: Str = "2027-01-08"

// Runs one command line on a simulated machine that has just these files.
fn run_line(line: Str, files: [(Str, Tree)]) -> CommandResult {
  texts = files.map(((name, file)) => (name, file.json()))
  var found = CommandResult {}
  scenarios.run(main, autostart: false, files: texts.map(file => (file.0, file.1.bytes)), () => {
    found = run_command(line)
  })

  found
}

fn run(
  command: Str,
  rules: Tree,
  served: Tree,
  today: Str,
  other_files: List<(Str, Tree)> = [],
) -> CommandResult {
  run_line(
    "{command} --rulebook rulebook --record record --today {today}",
    [("rulebook", rules), ("record", served)] + other_files,
  )
}

pub fn run_offer(rules: Tree, served: Tree, offered: Tree) -> CommandResult {
  run("offer contract", rules, served, usual_today, [("contract", offered)])
}

pub fn run_plan(rules: Tree, served: Tree, ahead: Tree, today: Str = usual_today) -> CommandResult {
  run("plan plan", rules, served, today, [("plan", ahead)])
}

pub fn report(text: Str) -> CommandResult { CommandResult { stdout: text } }

pub fn refusal(message: Str) -> CommandResult {
  CommandResult { exit_code: 1, stderr: "seatime: {message}\n" }
}

// The refusal of an issue of Master that expires, and is dated later than one for life.
pub fn conflict(for_life: Str, later: Str) -> CommandResult {
  refusal(
    "the Master certificate's issue of {for_life} is for life, but its issue of {later} expires"
  )
}

test "status shows what can be kept or sought" with scenarios {
  // With the certificate, she has 60 days on Aurora, 184 on Kittiwake, and on Meridian 204 on the
  // ocean, 30 on the coast and 30 in the yard, of which 5 were on a course.
  expected = """
    Ana Reyes, on 2027-01-08

    Officer of the Watch: can be kept (expires 2027-12-31)
      a year in the last five: 478 of 360 days, enough
      three months in the last six: 84 of 90 days, 6 short
        days too old to count: 394

    Chief Mate: can't be sought
      watchkeeping: 422 1/2 of 540 days, 118 short
        including large ocean ships: 264 of 360 days, 96 short

    """
  with_samples(() => {
    expect seatime("status") == CommandResult { stdout: expected }
  })
}

test "status answers for other days" with scenarios {
  with_samples(() => {
    expect seatime("status", "2022-01-25").stdout.contains("Watch: can't be sought\n")
    expect seatime("status", "2022-01-26").stdout.contains("Watch: can be sought\n")
    expect seatime("status", "2022-01-26").stdout.contains("needs a valid Officer of the Watch")
    expect seatime("status", "2028-01-01").stdout.contains("can be renewed (expired 2027-12-31)")
  })
}

test "status warns of service that will be too old by the expiry" with scenarios {
  with_samples(() => {
    write_file("record", record.replace("2027-12-31", "2029-12-31"))
    expect seatime("status").stdout.contains("too little will still count")
  })
}

// Returns the sample rulebook with one more way to keep a certificate: a refresher course, and this
// many days at sea.
fn with_refresher(days: Int) -> Text {
  route = `
    {"name": "by a course", "days": DAYS, "within_months": 60, "prerequisites": ["Refresher"],
     "credits": [{"name": "at sea", "service": {"sea": {}}}]},
    `
  rulebook
    .replace(`"keep": [`, `"keep": [` + route.replace("DAYS", "{days}"))
    .replace(`"certificates": [`, `"certificates": [{"name": "Refresher", "seek": [], "keep": []},`)
}

pub const refresher_warning: Str = """
    On the day it expires, each route with enough service will lack a certificate:
      by a course: needs a valid Refresher certificate

  """

test "a route that needs a certificate she lacks doesn't hide the expiry warning" with scenarios {
  with_samples(() => {
    write_file("rulebook", with_refresher(0))
    write_file("record", record.replace("2027-12-31", "2029-12-31"))
    expect seatime("status").stdout.contains(refresher_warning)
  })
}

test "status warns unless a route's certificate will be valid on the day of expiry" with scenarios {
  last_day = each("2029-12-30", "2029-12-31")
  refresher = `{"event": "certificate", "name": "Refresher", "issued": "2026-12-01", "expires": "`
  with_samples(() => {
    write_file("rulebook", with_refresher(0))
    write_file(
      "record",
      record
        .replace("2027-12-31", "2029-12-31")
        .replace(`"events": [`, `"events": [` + refresher + last_day + `"},`),
    )
    expect seatime("status").stdout.contains(refresher_warning) == (last_day == "2029-12-30")
  })
}

test "explain accounts for every day served" with scenarios {
  expected = """
    Ana Reyes, on 2027-03-01

    Chief Mate: watchkeeping
      2021-02-01 to 2022-01-31, cadet of Aurora (24000 GT), ocean
        365 days of a kind that isn't accepted
      2022-02-01 to 2022-02-14, third mate of Aurora (24000 GT), ocean
        14 days without a valid Officer of the Watch certificate
      2022-02-15 to 2022-03-01, third mate of Aurora (24000 GT), ocean
        15 days too old to count
      2022-03-02 to 2022-04-15, third mate of Aurora (24000 GT), ocean
        45 days x 1 = 45 (large ocean ships)
      2023-03-01 to 2023-08-31, third mate of Kittiwake (1600 GT), coastal
        184 days x 2/3 = 122 2/3 (other seagoing ships)
      2026-01-10 to 2026-03-31, third mate of Meridian (41000 GT), ocean
        81 days x 1 = 81 (large ocean ships)
      2026-04-01 to 2026-04-12, third mate of Meridian (41000 GT), in the yard
        12 days x 1/2 = 6 (in the yard)
      2026-04-13 to 2026-04-17, bridge simulator
        5 days x 2/3 = 3 1/3 (simulator)
      2026-04-13 to 2026-04-17, third mate of Meridian (41000 GT), in the yard
        5 days counted on another line
      2026-04-18 to 2026-04-30, third mate of Meridian (41000 GT), in the yard
        13 days x 1/2 = 6 1/2 (in the yard)
      2026-05-01 to 2026-05-31, third mate of Meridian (41000 GT), ocean
        31 days x 1 = 31 (large ocean ships)
      2026-06-01 to 2026-08-31, second mate of Meridian (41000 GT), ocean
        92 days x 1 = 92 (large ocean ships)
      2026-09-01 to 2026-09-30, second mate of Meridian (41000 GT), coastal
        30 days x 2/3 = 20 (other seagoing ships)

    """
  with_samples(() => {
    expect seatime("explain 'Chief Mate'", "2027-03-01") == CommandResult { stdout: expected }
    expect seatime("explain Master") == refusal(`the rulebook has no certificate "Master"`)
  })
}

test "a name can't forge a line of the report" with scenarios {
  with_samples(() => {
    write_file("record", record.replace("Ana Reyes", `Ana\nMaster: can be sought`))
    expect seatime("status").stdout.lines()[0].contains("Master")
  })
}

test "a mistake in a file is refused with its reason" with scenarios {
  (right, wrong, message) = each(
    ("second mate", "2nd mate", `the rulebook has no rank "2nd mate"`),
    (
      "2022-04-15",
      "2023-04-15",
      "the seafarer joins a ship on 2023-03-01 without having left Aurora",
    ),
    ("2026-04-30", "2026-04-31", `record: "events[7].to": must be a date such as 2027-01-08`),
    ("2026-04-30", "2026-03-30", `record: "events[7]": can't end before it starts`),
  )
  with_samples(() => {
    write_file("record", record.replace(right, wrong))
    expect seatime("status") == refusal(message)
  })
}

test "a wrong command line or a missing file exits with 2" with scenarios {
  with_samples(() => {
    expect seatime("status", "tomorrow").exit_code == 2
    expect run_command("status --rulebook gone --record record")
      == CommandResult { exit_code: 2, stderr: "seatime: \"gone\": no such file or folder\n" }
  })
}

// Master is sought with 100 days at sea, and kept with 360 in the last five years.
const master_rulebook: Str = `
  {"ranks": ["mate", "chief mate"], "waters": ["ocean"], "certificates": [
   {"name": "Master",
    "seek": [{"name": "service", "days": 100,
              "credits": [{"name": "at sea", "service": {"sea": {}}}]}],
    "keep": [{"name": "recent", "days": 360, "within_months": 60,
              "credits": [{"name": "at sea", "service": {"sea": {}}}]}]}]}
  `

// Runs the scene with that rulebook, and a record of these events.
fn with_events(events: List<Text>, scene: fn()) {
  with_samples(() => {
    write_file("rulebook", master_rulebook)
    write_file("record", `{"seafarer": "Ana Reyes", "events": [` + events.join(", ") + "]}")
    scene()
  })
}

fn as_mate_of(ship: Str) -> Text {
  `"ship": "SHIP", "gross_tonnage": 5000, "waters": "ocean", "rank": "mate"`.replace("SHIP", ship)
}

fn join(on: Str, ship: Str) -> Text {
  `{"event": "join", "on": "` + on + `", ` + as_mate_of(ship) + "}"
}

fn leave(on: Str) -> Text { `{"event": "leave", "on": "` + on + `"}` }

fn yard(from: Str, to: Str) -> Text {
  `{"event": "yard", "from": "` + from + `", "to": "` + to + `"}`
}

fn offer(ship: Str, from: Str, to: Str) -> CommandResult {
  period = `"period": {"from": "` + from + `", "to": "` + to + `"}`
  write_file("contract", `{` + as_mate_of(ship) + ", " + period + "}")
  seatime("offer contract")
}

test "a yard stay goes on if she's rejoined in other capitals, but under no other name"
    with scenarios {
  (first, second, total) = each(
    ("Aurora", "AURORA", "can't be sought\n  service: 10 of 100 days, 90 short"),
    ("Åsa II", "ÅSA ii", "can't be sought\n  service: 10 of 100 days, 90 short"),
    ("Åsa", "åsa", "can be sought\n  service: 110 of 100 days, enough"),
    ("Aurora", "Aurora ", "can be sought\n  service: 110 of 100 days, enough"),
  )
  events: List<Text> = [
    join("2026-01-01", first),
    yard("2026-01-11", "2026-04-30"),
    leave("2026-01-20"),
    join("2026-01-21", second),
    leave("2026-04-30"),
  ]
  with_events(events, () => {
    expect seatime("status")
      == CommandResult { stdout: "Ana Reyes, on 2027-01-08\n\nMaster: {total}\n" }
  })
}

test "status and explain say that a voyage has no leave" with scenarios {
  heading = """
    Ana Reyes, on 2027-01-08
    No leave from Aurora is recorded, so that voyage is taken to end on 2027-01-08.


    """
  with_events([join("2024-01-01", "Aurora")], () => {
    expect seatime("status") == CommandResult {
      stdout: heading + "Master: can be sought\n  service: 1104 of 100 days, enough\n",
    }

    expect seatime("explain Master").stdout.starts_with(heading + "Master: service\n")
  })
}

const master_for_life: Str = `{"event": "certificate", "name": "Master", "issued": "2010-06-01"}`

test "a certificate that's held for life can be kept with no service" with scenarios {
  with_events([master_for_life], () => {
    expect seatime("status") == CommandResult {
      stdout: "Ana Reyes, on 2027-01-08\n\nMaster: can be kept (never expires)\n",
    }

    expect offer("Polaris", "2027-03-01", "2027-03-31").stdout
      .ends_with("last day.\n\nMaster: qualifies without the contract\n")
  })
}

test "explain asks no service of a certificate that's held for life" with scenarios {
  expected = """
    Ana Reyes, on 2027-01-08
    No leave from Aurora is recorded, so that voyage is taken to end on 2027-01-08.

    Master: no service is needed

    """
  with_events([master_for_life, join("2026-12-01", "Aurora")], () => {
    expect seatime("explain Master") == CommandResult { stdout: expected }
  })
}

test "status doesn't warn of an expiry if an issue for life is planned by then" with scenarios {
  issued = each("2029-12-31", "2030-01-01")
  for_life = `{"event": "certificate", "name": "Officer of the Watch", "issued": "` + issued + `"},`
  with_samples(() => {
    write_file(
      "record",
      record.replace("2027-12-31", "2029-12-31").replace(`"events": [`, `"events": [` + for_life),
    )
    expect seatime("status").stdout.contains("too little will still count")
      == (issued == "2030-01-01")
  })
}

// Returns a rulebook of these certificates, each of which is written by `certificate`.
fn rulebook_of(certificates: List<Text>) -> Text {
  `{"ranks": ["cadet", "mate"], "waters": ["ocean"], "certificates": [`
    + certificates.join(", ")
    + "]}"
}

fn certificate(name: Str, seek: Str = "", keep: Str = "") -> Text {
  `{"name": "` + name + `", "seek": [` + seek + `], "keep": [` + keep + "]}"
}

// Returns a route with these fields, whose "watchkeeping" credit at sea has these others.
fn watchkeeping(route_fields: Str, credit_fields: Str, other_credit: Str? = none) -> Text {
  var credits = `{"name": "watchkeeping", "service": {"sea": {}}, ` + credit_fields + "}"
  if other_credit is some(other) { credits += ", {other}" }
  `{"name": "service", ` + route_fields + `, "credits": [` + credits + "]}"
}

fn seek_master_by(route: Str) {
  write_file("rulebook", rulebook_of([certificate("Master", route)]))
}

fn master_status(lines: Str) -> CommandResult {
  CommandResult { stdout: "Ana Reyes, on 2027-01-08\n\nMaster: {lines}\n" }
}

test "a promotion starts no handover, and a short voyage is all handover" with scenarios {
  events: List<Text> = [
    join("2026-03-01", "Aurora").replace("mate", "cadet"),
    `{"event": "promotion", "on": "2026-04-01", "rank": "mate"}`,
    leave("2026-04-30"),
    join("2026-06-01", "Kittiwake"),
    leave("2026-06-02"),
  ]
  with_events(events, () => {
    seek_master_by(watchkeeping(`"days": 60`, `"handover_days": 3`))
    expect seatime("status") == master_status("can't be sought\n  service: 58 of 60 days, 2 short")
  })
}

test "another credit may pay for a handover, but not toward the minimum" with scenarios {
  aboard = `{"name": "aboard", "service": {"sea": {}}, "rate": "1/2"}`
  expected = """
    can't be sought
      service: 29 1/2 of 29 days, enough
        including watchkeeping: 28 of 30 days, 2 short
    """
  with_events([join("2026-03-01", "Aurora"), leave("2026-03-31")], () => {
    seek_master_by(watchkeeping(`"days": 29`, `"handover_days": 3, "min_days": 30`, aboard))
    expect seatime("status") == master_status(expected)
  })
}

test "a handover isn't among the days too old to count" with scenarios {
  expected = """
    can be sought
      service: 23 of 20 days, enough
        days too old to count: 3
    """
  with_events([join("2026-01-01", "Aurora"), leave("2026-01-31")], () => {
    seek_master_by(watchkeeping(`"days": 20, "within_months": 12`, `"handover_days": 5`))
    expect seatime("status") == master_status(expected)
  })
}

test "a handover is refused unless it's a whole number, and 0 for training" with scenarios {
  credit = `rulebook: "certificates[0].seek[0].credits[0]`
  (service, days, message) = each(
    (`{"sea": {}}`, "-1", `.handover_days": must be at least 0`),
    (`{"yard": {}}`, "1.5", `.handover_days": must be a whole number`),
    (`{"training": ["radar"]}`, "-1", `.handover_days": must be at least 0`),
    (`{"training": ["radar"]}`, "1", `": a training credit can't have handover_days`),
  )
  route = watchkeeping(`"days": 60`, `"handover_days": DAYS`).replace(`{"sea": {}}`, service)
  text =
    rulebook_of([certificate("Master", route)]).replace(`"ranks"`, `"courses": ["radar"], "ranks"`)
  with_events([], () => {
    write_file("rulebook", text.replace("DAYS", "0"))
    expect seatime("status") == master_status("can't be sought\n  service: 0 of 60 days, 60 short")
    write_file("rulebook", text.replace("DAYS", days))
    expect seatime("status") == refusal(credit + message)
  })
}

test "explain shows each credit's handover, even on a day that the old ship pays for"
    with scenarios {
  in_the_yard =
    `{"name": "in the yard", "service": {"yard": {}}, "rate": "1/2", "handover_days": 1}`
  events: List<Text> = [
    join("2026-03-01", "Aurora"),
    yard("2026-03-01", "2026-03-02"),
    leave("2026-03-10"),
    join("2026-03-10", "Kittiwake"),
    leave("2026-03-20"),
  ]
  expected = """
    Ana Reyes, on 2027-01-08

    Master: service
      2026-03-01 to 2026-03-01, mate of Aurora (5000 GT), in the yard
        1 day of handover
      2026-03-02 to 2026-03-02, mate of Aurora (5000 GT), in the yard
        1 day x 1/2 = 1/2 (in the yard)
      2026-03-03 to 2026-03-03, mate of Aurora (5000 GT), ocean
        1 day of handover
      2026-03-04 to 2026-03-10, mate of Aurora (5000 GT), ocean
        7 days x 1 = 7 (watchkeeping)
      2026-03-10 to 2026-03-12, mate of Kittiwake (5000 GT), ocean
        3 days of handover
      2026-03-13 to 2026-03-20, mate of Kittiwake (5000 GT), ocean
        8 days x 1 = 8 (watchkeeping)

    """
  with_events(events, () => {
    seek_master_by(watchkeeping(`"days": 60`, `"handover_days": 3`, in_the_yard))
    expect seatime("explain Master") == CommandResult { stdout: expected }
  })
}

test "explain names a missing certificate, and not the handover that passes meanwhile"
    with scenarios {
  issue = `{"event": "certificate", "name": "Mate", "issued": "2026-03-04"}`
  route = watchkeeping(`"days": 60`, `"handover_days": 5, "holding": "Mate"`)
  expected = """
    Ana Reyes, on 2027-01-08

    Master: service
      2026-03-01 to 2026-03-03, mate of Aurora (5000 GT), ocean
        3 days without a valid Mate certificate
      2026-03-04 to 2026-03-05, mate of Aurora (5000 GT), ocean
        2 days of handover
      2026-03-06 to 2026-03-10, mate of Aurora (5000 GT), ocean
        5 days x 1 = 5 (watchkeeping)

    """
  with_events([join("2026-03-01", "Aurora"), issue, leave("2026-03-10")], () => {
    write_file("rulebook", rulebook_of([certificate("Mate"), certificate("Master", route)]))
    expect seatime("explain Master") == CommandResult { stdout: expected }
  })
}

// She changes from Aurora to Borealis overnight, and leaves Borealis as her yard stay ends.
fn with_stay_of(ship: Str, from: Str, scene: fn()) {
  events: List<Text> = [
    join("2026-01-01", "Aurora"),
    leave("2026-01-31"),
    join("2026-02-01", "Borealis"),
    yard(from, "2026-04-30").replace("}", `, "ship": "` + ship + `"}`),
    leave("2026-04-30"),
  ]
  with_events(events, scene)
}

test "a yard stay is refused if it would go to a ship other than the one that it names"
    with scenarios {
  message = "a yard stay from 2026-01-25 names Borealis, but the seafarer is aboard Aurora then"
  with_stay_of("Borealis", "2026-01-25", () => {
    expect seatime(each("status", "explain Master", "offer contract")) == refusal(message)
  })
}

test "a yard stay may name its ship in any capitals" with scenarios {
  with_stay_of(each("Borealis", "BOREALIS"), "2026-02-01", () => {
    expect seatime("status")
      == master_status("can't be sought\n  service: 31 of 100 days, 69 short")
  })
}

// With no `expires`, it's for life.
fn master_issued(issued: Str, expires: Str? = none) -> Text {
  start = `{"event": "certificate", "name": "Master", "issued": "` + issued + `"`
  last = expires else return start + "}"
  start + `, "expires": "` + last + `"}`
}

test "an issue that expires is refused after one for life, even if it's only planned"
    with scenarios {
  (issued, expires) = each(("2021-01-01", "2025-12-31"), ("2030-01-01", "2034-12-31"))
  events: List<Text> = [
    master_issued(issued, expires),
    each(master_issued("2020-01-01"), master_issued("2020-01-01", "9999-12-31")),
  ]
  with_events(each(events, events.reversed()), () => {
    expect seatime("status") == conflict("2020-01-01", issued)
  })
}

test "an issue for life may follow any other, or share its day" with scenarios {
  events: List<Text> = [
    master_issued("2015-01-01", "2019-12-31"),
    master_issued("2020-01-01"),
    master_issued("2020-01-01", "2024-12-31"),
    master_issued("2025-01-01", "9999-12-31"),
  ]
  with_events(events, () => {
    expect seatime("status") == master_status("can be kept (never expires)")
  })
}
