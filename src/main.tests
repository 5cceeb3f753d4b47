// These run the real command on the files in samples/. The figures were worked out by hand.
import json { Tree }
import server/scenarios { CommandResult, run_command, write_file }

const rulebook: Str = embed "../samples/rulebook.json"
const record: Str = embed "../samples/record.json"
const contract: Str = embed "../samples/contract.json"

fn with_samples(scene: fn()) {
  scenarios.run(
    main,
    autostart: false,
    files: [("rulebook", rulebook), ("record", record), ("contract", contract)],
    scene,
  )
}

fn seatime(command: Str, today: Str = "2027-01-08") -> CommandResult {
  run_command("{command} --rulebook rulebook --record record --today {today}")
}

const usual_today: Str = "2027-01-08"

// Runs one command line on a simulated machine that has just these files.
fn run_line(line: Str, files: [(Str, Tree)]) -> CommandResult {
  texts = files.map(((name, file)) => (name, file.json()))
  var found = CommandResult {}
  scenarios.run(main, autostart: false, files: texts.map(file => (file.0, file.1.bytes)), () => {
    found = run_command(line)
  })

  found
}

fn run(
  command: Str,
  rules: Tree,
  served: Tree,
  today: Str,
  other_files: List<(Str, Tree)> = [],
) -> CommandResult {
  run_line(
    "{command} --rulebook rulebook --record record --today {today}",
    [("rulebook", rules), ("record", served)] + other_files,
  )
}

pub fn run_status(rules: Tree, served: Tree, today: Str = usual_today) -> CommandResult {
  run("status", rules, served, today)
}

pub fn run_explain(
  name: Str,
  rules: Tree,
  served: Tree,
  today: Str = usual_today,
) -> CommandResult {
  run("explain '{name}'", rules, served, today)
}

pub fn run_offer(rules: Tree, served: Tree, offered: Tree) -> CommandResult {
  run("offer contract", rules, served, usual_today, [("contract", offered)])
}

pub fn run_plan(rules: Tree, served: Tree, ahead: Tree, today: Str = usual_today) -> CommandResult {
  run("plan plan", rules, served, today, [("plan", ahead)])
}

pub fn report(text: Str) -> CommandResult { CommandResult { stdout: text } }

pub fn refusal(message: Str) -> CommandResult {
  CommandResult { exit_code: 1, stderr: "seatime: {message}\n" }
}

// The refusal of an issue of Master that expires, and is dated later than one for life.
pub fn conflict(for_life: Str, later: Str) -> CommandResult {
  refusal(
    "the Master certificate's issue of {for_life} is for life, but its issue of {later} expires"
  )
}

pub const refresher_warning: Str = """
    On the day it expires, each route with enough service will lack a certificate:
      by a course: needs a valid Refresher certificate

  """

test "a name can't forge a line of the report" with scenarios {
  with_samples(() => {
    write_file("record", record.replace("Ana Reyes", `Ana\nMaster: can be sought`))
    expect seatime("status").stdout.lines()[0].contains("Master")
  })
}

test "a mistake in a file is refused with its reason" with scenarios {
  (right, wrong, message) = each(
    ("second mate", "2nd mate", `the rulebook has no rank "2nd mate"`),
    (
      "2022-04-15",
      "2023-04-15",
      "the seafarer joins a ship on 2023-03-01 without having left Aurora",
    ),
    ("2026-04-30", "2026-04-31", `record: "events[7].to": must be a date such as 2027-01-08`),
    ("2026-04-30", "2026-03-30", `record: "events[7]": can't end before it starts`),
  )
  with_samples(() => {
    write_file("record", record.replace(right, wrong))
    expect seatime("status") == refusal(message)
  })
}

test "a wrong command line or a missing file exits with 2" with scenarios {
  with_samples(() => {
    expect seatime("status", "tomorrow").exit_code == 2
    expect run_command("status --rulebook gone --record record")
      == CommandResult { exit_code: 2, stderr: "seatime: \"gone\": no such file or folder\n" }
  })
}

// Master is sought with 100 days at sea, and kept with 360 in the last five years.
const master_rulebook: Str = `
  {"ranks": ["mate", "chief mate"], "waters": ["ocean"], "certificates": [
   {"name": "Master",
    "seek": [{"name": "service", "days": 100,
              "credits": [{"name": "at sea", "service": {"sea": {}}}]}],
    "keep": [{"name": "recent", "days": 360, "within_months": 60,
              "credits": [{"name": "at sea", "service": {"sea": {}}}]}]}]}
  `

// Runs the scene with that rulebook, and a record of these events.
fn with_events(events: List<Text>, scene: fn()) {
  with_samples(() => {
    write_file("rulebook", master_rulebook)
    write_file("record", `{"seafarer": "Ana Reyes", "events": [` + events.join(", ") + "]}")
    scene()
  })
}

fn as_mate_of(ship: Str) -> Text {
  `"ship": "SHIP", "gross_tonnage": 5000, "waters": "ocean", "rank": "mate"`.replace("SHIP", ship)
}

fn join(on: Str, ship: Str) -> Text {
  `{"event": "join", "on": "` + on + `", ` + as_mate_of(ship) + "}"
}

fn leave(on: Str) -> Text { `{"event": "leave", "on": "` + on + `"}` }

fn yard(from: Str, to: Str) -> Text {
  `{"event": "yard", "from": "` + from + `", "to": "` + to + `"}`
}

fn offer(ship: Str, from: Str, to: Str) -> CommandResult {
  period = `"period": {"from": "` + from + `", "to": "` + to + `"}`
  write_file("contract", `{` + as_mate_of(ship) + ", " + period + "}")
  seatime("offer contract")
}

test "a yard stay goes on if she's rejoined in other capitals, but under no other name"
    with scenarios {
  (first, second, total) = each(
    ("Aurora", "AURORA", "can't be sought\n  service: 10 of 100 days, 90 short"),
    ("Åsa II", "ÅSA ii", "can't be sought\n  service: 10 of 100 days, 90 short"),
    ("Åsa", "åsa", "can be sought\n  service: 110 of 100 days, enough"),
    ("Aurora", "Aurora ", "can be sought\n  service: 110 of 100 days, enough"),
  )
  events: List<Text> = [
    join("2026-01-01", first),
    yard("2026-01-11", "2026-04-30"),
    leave("2026-01-20"),
    join("2026-01-21", second),
    leave("2026-04-30"),
  ]
  with_events(events, () => {
    expect seatime("status")
      == CommandResult { stdout: "Ana Reyes, on 2027-01-08\n\nMaster: {total}\n" }
  })
}

test "status and explain say that a voyage has no leave" with scenarios {
  heading = """
    Ana Reyes, on 2027-01-08
    No leave from Aurora is recorded, so that voyage is taken to end on 2027-01-08.


    """
  with_events([join("2024-01-01", "Aurora")], () => {
    expect seatime("status") == CommandResult {
      stdout: heading + "Master: can be sought\n  service: 1104 of 100 days, enough\n",
    }

    expect seatime("explain Master").stdout.starts_with(heading + "Master: service\n")
  })
}

const master_for_life: Str = `{"event": "certificate", "name": "Master", "issued": "2010-06-01"}`

test "a certificate that's held for life can be kept with no service" with scenarios {
  with_events([master_for_life], () => {
    expect seatime("status") == CommandResult {
      stdout: "Ana Reyes, on 2027-01-08\n\nMaster: can be kept (never expires)\n",
    }

    expect offer("Polaris", "2027-03-01", "2027-03-31").stdout
      .ends_with("last day.\n\nMaster: qualifies without the contract\n")
  })
}

// Returns a rulebook of these certificates, each of which is written by `certificate`.
fn rulebook_of(certificates: List<Text>) -> Text {
  `{"ranks": ["cadet", "mate"], "waters": ["ocean"], "certificates": [`
    + certificates.join(", ")
    + "]}"
}

fn certificate(name: Str, seek: Str = "", keep: Str = "") -> Text {
  `{"name": "` + name + `", "seek": [` + seek + `], "keep": [` + keep + "]}"
}

// Returns a route with these fields, whose "watchkeeping" credit at sea has these others.
fn watchkeeping(route_fields: Str, credit_fields: Str, other_credit: Str? = none) -> Text {
  var credits = `{"name": "watchkeeping", "service": {"sea": {}}, ` + credit_fields + "}"
  if other_credit is some(other) { credits += ", {other}" }
  `{"name": "service", ` + route_fields + `, "credits": [` + credits + "]}"
}

pub fn master_status(lines: Str) -> CommandResult {
  CommandResult { stdout: "Ana Reyes, on 2027-01-08\n\nMaster: {lines}\n" }
}

test "a handover is refused unless it's a whole number, and 0 for training" with scenarios {
  credit = `rulebook: "certificates[0].seek[0].credits[0]`
  (service, days, message) = each(
    (`{"sea": {}}`, "-1", `.handover_days": must be at least 0`),
    (`{"yard": {}}`, "1.5", `.handover_days": must be a whole number`),
    (`{"training": ["radar"]}`, "-1", `.handover_days": must be at least 0`),
    (`{"training": ["radar"]}`, "1", `": a training credit can't have handover_days`),
  )
  route = watchkeeping(`"days": 60`, `"handover_days": DAYS`).replace(`{"sea": {}}`, service)
  text =
    rulebook_of([certificate("Master", route)]).replace(`"ranks"`, `"courses": ["radar"], "ranks"`)
  with_events([], () => {
    write_file("rulebook", text.replace("DAYS", "0"))
    expect seatime("status") == master_status("can't be sought\n  service: 0 of 60 days, 60 short")
    write_file("rulebook", text.replace("DAYS", days))
    expect seatime("status") == refusal(credit + message)
  })
}

// She changes from Aurora to Borealis overnight, and leaves Borealis as her yard stay ends.
fn with_stay_of(ship: Str, from: Str, scene: fn()) {
  events: List<Text> = [
    join("2026-01-01", "Aurora"),
    leave("2026-01-31"),
    join("2026-02-01", "Borealis"),
    yard(from, "2026-04-30").replace("}", `, "ship": "` + ship + `"}`),
    leave("2026-04-30"),
  ]
  with_events(events, scene)
}

test "a yard stay is refused if it would go to a ship other than the one that it names"
    with scenarios {
  message = "a yard stay from 2026-01-25 names Borealis, but the seafarer is aboard Aurora then"
  with_stay_of("Borealis", "2026-01-25", () => {
    expect seatime(each("status", "explain Master", "offer contract")) == refusal(message)
  })
}

test "a yard stay may name its ship in any capitals" with scenarios {
  with_stay_of(each("Borealis", "BOREALIS"), "2026-02-01", () => {
    expect seatime("status")
      == master_status("can't be sought\n  service: 31 of 100 days, 69 short")
  })
}

// With no `expires`, it's for life.
fn master_issued(issued: Str, expires: Str? = none) -> Text {
  start = `{"event": "certificate", "name": "Master", "issued": "` + issued + `"`
  last = expires else return start + "}"
  start + `, "expires": "` + last + `"}`
}

test "an issue that expires is refused after one for life, even if it's only planned"
    with scenarios {
  (issued, expires) = each(("2021-01-01", "2025-12-31"), ("2030-01-01", "2034-12-31"))
  events: List<Text> = [
    master_issued(issued, expires),
    each(master_issued("2020-01-01"), master_issued("2020-01-01", "9999-12-31")),
  ]
  with_events(each(events, events.reversed()), () => {
    expect seatime("status") == conflict("2020-01-01", issued)
  })
}

test "an issue for life may follow any other, or share its day" with scenarios {
  events: List<Text> = [
    master_issued("2015-01-01", "2019-12-31"),
    master_issued("2020-01-01"),
    master_issued("2020-01-01", "2024-12-31"),
    master_issued("2025-01-01", "9999-12-31"),
  ]
  with_events(events, () => {
    expect seatime("status") == master_status("can be kept (never expires)")
  })
}
