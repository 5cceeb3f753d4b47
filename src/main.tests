// Runs the real command on a simulated machine, and tests how it reads its command line and files.
// The tests of what it answers are in command/, by subject. Their figures were worked out by hand.
import json { Tree }
import server/scenarios { CommandResult, run_command }
import ./command/inputs {
  certificate, changed, credit, record, route, rulebook, sample_record, sample_rulebook,
}

with scenarios

// Running the command. `rules` is a rulebook, and `served` is a record.

const usual_today: Str = "2027-01-08"

// Runs one command line on a simulated machine that has just these files.
fn run_line(line: Str, files: [(Str, Tree)]) -> CommandResult {
  texts = files.map(((name, file)) => (name, file.json()))
  var found = CommandResult {}
  scenarios.run(main, autostart: false, files: texts.map(file => (file.0, file.1.bytes)), () => {
    found = run_command(line)
  })

  found
}

fn run(
  command: Str,
  rules: Tree,
  served: Tree,
  today: Str,
  other_files: List<(Str, Tree)> = [],
) -> CommandResult {
  run_line(
    "{command} --rulebook rulebook --record record --today {today}",
    [("rulebook", rules), ("record", served)] + other_files,
  )
}

pub fn run_status(rules: Tree, served: Tree, today: Str = usual_today) -> CommandResult {
  run("status", rules, served, today)
}

pub fn run_explain(
  name: Str,
  rules: Tree,
  served: Tree,
  today: Str = usual_today,
) -> CommandResult {
  run("explain '{name}'", rules, served, today)
}

pub fn run_offer(rules: Tree, served: Tree, offered: Tree) -> CommandResult {
  run("offer contract", rules, served, usual_today, [("contract", offered)])
}

pub fn run_plan(rules: Tree, served: Tree, ahead: Tree, today: Str = usual_today) -> CommandResult {
  run("plan plan", rules, served, today, [("plan", ahead)])
}

// What it may answer.

pub fn report(text: Str) -> CommandResult { CommandResult { stdout: text } }

// The whole report of `status`, if Master is the only certificate.
pub fn master_status(lines: Str) -> CommandResult {
  report("Ana Reyes, on {usual_today}\n\nMaster: {lines}\n")
}

// The warning about expiry that `sample_rulebook_with_refresher` can lead to.
pub const refresher_warning: Str = """
    On the day it expires, each route with enough service will lack a certificate:
      by a course: needs a valid Refresher certificate

  """

pub fn refusal(message: Str) -> CommandResult {
  CommandResult { exit_code: 1, stderr: "seatime: {message}\n" }
}

// The refusal of an issue of Master that expires, and is dated later than one for life.
pub fn conflict(for_life: Str, later: Str) -> CommandResult {
  refusal(
    "the Master certificate's issue of {for_life} is for life, but its issue of {later} expires"
  )
}

// The command line and the files.

test "a wrong command line or a missing file exits with 2" {
  expect run_status(sample_rulebook(), sample_record(), "tomorrow").exit_code == 2
  expect run_line("status --rulebook gone --record record", [("record", sample_record())])
    == CommandResult { exit_code: 2, stderr: "seatime: \"gone\": no such file or folder\n" }
}

test "a mistake in a file is refused with its reason" {
  (path, wrong, message) = each(
    ("events.9.rank", "2nd mate", `the rulebook has no rank "2nd mate"`),
    (
      "events.3.on",
      "2023-04-15",
      "the seafarer joins a ship on 2023-03-01 without having left Aurora",
    ),
    ("events.7.to", "2026-04-31", `record: "events[7].to": must be a date such as 2027-01-08`),
    ("events.7.to", "2026-03-30", `record: "events[7]": can't end before it starts`),
  )
  expect run_status(sample_rulebook(), changed(sample_record(), path, wrong)) == refusal(message)
}

test "a handover is refused unless it's a whole number, and 0 for training" {
  (service, days, message) = each(
    (`{"sea": {}}`, -1.0, `.handover_days": must be at least 0`),
    (`{"yard": {}}`, 1.5, `.handover_days": must be a whole number`),
    (`{"training": ["radar"]}`, -1.0, `.handover_days": must be at least 0`),
    (`{"training": ["radar"]}`, 1.0, `": a training credit can't have handover_days`),
  )
  seek = route("service", 60, [credit("watchkeeping", service, handover_days: 0)])
  rules = rulebook([certificate("Master", [seek])], courses: ["radar"])
  expect run_status(rules, record([]))
    == master_status("can't be sought\n  service: 0 of 60 days, 60 short")

  wrong = changed(rules, "certificates.0.seek.0.credits.0.handover_days", days)
  expect run_status(wrong, record([]))
    == refusal(`rulebook: "certificates[0].seek[0].credits[0]` + message)
}

test "a name can't forge a line of the report" {
  forged = changed(sample_record(), "seafarer", "Ana\nMaster: can be sought")
  expect run_status(sample_rulebook(), forged).stdout.lines()[0].contains("Master")
}
