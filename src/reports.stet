// Words the library's answers, as lines for the command to print.
import ./sea_time/careers { Activity, is_for_life }
import ./sea_time/contracts { Contract }
import ./sea_time/dossiers { Dossier }
import ./sea_time/filings { Filing }
import ./sea_time/offers { Outlook }
import ./sea_time/plans { Plan }
import ./sea_time/progress { Progress, Tally }
import ./sea_time/records { OpenVoyage }
import ./sea_time/standings { Standing }
import ./sea_time/statements { Line }
import ./sea_time/timelines { Run }

// Every report starts with this, so that none can count a voyage with no leave and not say so.
fn heading(dossier: Dossier, take title: List<Text>) -> List<Text> {
  OpenVoyage { ship, ends } = dossier.open_voyage() else return title
  title + ["No leave from {ship} is recorded, so that voyage is taken to end on {ends}."]
}

pub fn status(dossier: Dossier) -> List<Text> {
  var lines = heading(dossier, ["{dossier.seafarer}, on {dossier.today}"])
  for standing in dossier.status() {
    lines += ["", headline(standing)]
    for route in standing.routes { lines += progress_lines(route) }
    if standing.qualifies() and standing.is_short_at_expiry() { lines += expiry_warning(standing) }
  }

  lines
}

fn headline(standing: Standing) -> Text {
  can = if standing.qualifies() { "can" } else { "can't" }
  goal = match standing.tenure {
    :never_held => "sought"
    :held_for_life => "kept (never expires)"
    :held_through(day) => "kept (expires {day})"
    :expired(day) => "renewed (expired {day})"
  }

  "{standing.certificate}: {can} be {goal}"
}

// Says why no route will be met on the day that the certificate expires.
fn expiry_warning(standing: Standing) -> List<Text> {
  with_enough_service = standing.at_expiry.filter(route => route.has_enough_service())
  if with_enough_service.is_empty() {
    return ["  Without more service, too little will still count on the day it expires."]
  }

  var lines: List<Text> = [
    "  On the day it expires, each route with enough service will lack a certificate:",
  ]
  for route in with_enough_service {
    for name in route.missing_prerequisites {
      lines.push("    {route.total.name}: needs a valid {name} certificate")
    }
  }

  lines
}

pub fn offer(dossier: Dossier, contract: Contract) -> List<Text> {
  var lines = heading(dossier, [
    "{dossier.seafarer}, as {contract.rank} of {contract.ship}, {contract.period}",
    "The totals are for the contract's last day.",
  ])
  if dossier.is_backdated(contract) {
    lines.push("The contract starts before today, and is judged as if served from its start.")
  }

  for position, outlook in dossier.try_offer(contract) {
    standing = outlook.with_contract
    lines += ["", "{standing.certificate}: {verdict_text(outlook)}"]
    if dossier.planned_issue(dossier.rulebook.certificates[position], contract) is some(day) {
      lines.push("  It's judged as already issued, since the record plans that for {day}.")
    }

    for at, route in standing.routes {
      lines += progress_lines(route)
      lines.push("    days added by the contract: {outlook.added(at)}")
    }

    for lapse in outlook.lapses {
      lines.push(
        "  It isn't valid from {lapse}, so service on those days that needs it isn't counted."
      )
    }

    if standing.tenure is :expired(day) {
      lines.push("  It isn't valid after {day}, so later service that needs it isn't counted.")
    } else if standing.qualifies() and standing.is_short_at_expiry() {
      lines += expiry_warning(standing)
    } else if outlook.without.is_short_at_expiry() and not standing.is_short_at_expiry() {
      lines.push("  On the day it expires, enough will count with the contract, but not without.")
    }
  }

  lines
}

fn verdict_text(outlook: Outlook) -> Text {
  match outlook.verdict {
    :not_needed if outlook.with_contract.qualifies() => "qualifies without the contract"
    :not_needed => "qualifies without the contract, but not with it"
    :closes_gap(day) => "the contract closes the gap, from {day}"
    :qualifies_only(period) => "qualifies from {period}, but not when the contract ends"
    :falls_short => "the contract doesn't close the gap"
  }
}

pub fn plan(dossier: Dossier, planned: Plan) -> List<Text> {
  var lines = heading(dossier, ["{dossier.seafarer}, from {dossier.today} to {planned.until}"])
  forecast = dossier.try_plan(planned)
  for timeline in forecast.timelines {
    lines += ["", timeline.certificate]
    for run in timeline.runs { lines += run_lines(run) }
    for at, application in planned.applications {
      if application.certificate == timeline.certificate {
        lines.push("  {filing_text(forecast.filings[at])}")
      }
    }
  }

  lines
}

fn run_lines(run: Run) -> List<Text> {
  can = if run.answer.qualifies { "can" } else { "can't" }
  var lines: List<Text> = ["  {run.period}: {can} be {run.answer.goal.name}"]
  for figures in run.figures {
    lines.push("    on {figures.day}:")
    for route in figures.routes { lines += progress_lines(route).map(line => "    {line}") }
  }

  lines
}

fn filing_text(filing: Filing?) -> Text {
  Filing { applied, issue } = filing else return "no day to apply on"
  expiry = if is_for_life(issue.expires) { "never expires" } else { "expires {issue.expires}" }
  "apply on {applied}: issued {issue.issued}, {expiry}"
}

fn progress_lines(route: Progress) -> List<Text> {
  var lines: List<Text> = ["  {tally_text(route.total)}"]
  for minimum in route.minimums { lines.push("    including {tally_text(minimum)}") }
  if route.too_old.parts > 0 { lines.push("    days too old to count: {route.too_old}") }
  for name in route.missing_prerequisites { lines.push("    needs a valid {name} certificate") }
  lines
}

fn tally_text(tally: Tally) -> Text {
  gap = if tally.days_short() == 0 { "enough" } else { "{tally.days_short()} short" }
  "{tally.name}: {tally.earned} of {tally.needed_days} days, {gap}"
}

pub fn explain(dossier: Dossier, certificate: Str) -> List<Text> {
  var lines = heading(dossier, ["{dossier.seafarer}, on {dossier.today}"])
  statements = dossier.statements(certificate)
  if statements.is_empty() { lines += ["", "{certificate}: no service is needed"] }
  for statement in statements {
    lines += ["", "{certificate}: {statement.route}"]
    for line in statement.lines {
      lines += ["  {line.period}, {activity_text(line.activity)}", "    {outcome_text(line)}"]
    }
  }

  lines
}

fn activity_text(activity: Activity) -> Text {
  match activity {
    :sea(berth) => "{berth.rank} of {berth.ship} ({berth.gross_tonnage} GT), {berth.waters}"
    :yard(berth) => "{berth.rank} of {berth.ship} ({berth.gross_tonnage} GT), in the yard"
    :training(course) => course
  }
}

fn outcome_text(line: Line) -> Text {
  days = line.period.day_count().with_noun("day", "days")
  match line.outcome {
    :credited(credit, rate) => "{days} x {rate} = {line.earned()} ({credit})"
    :not_accepted => "{days} of a kind that isn't accepted"
    :uncertified(needed) => "{days} without a valid {needed} certificate"
    :handover => "{days} of handover"
    :too_old => "{days} too old to count"
    :counted_elsewhere => "{days} counted on another line"
  }
}
