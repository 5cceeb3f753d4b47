// A slow model of `plan`. It writes the tours and issues into a generated record itself, and asks
// `status` about each day.
import ./reports
import ./sea_time/careers { Berth }
import ./sea_time/contracts { Contract }
import ./sea_time/dates { Day, latest_day, months_ending }
import ./sea_time/dossiers { Dossier }
import ./sea_time/issues { IssueConflict }
import ./sea_time/logbooks {
  Length, Logbook, Rank, Ship, Steps, berth_of, dossier_for, join, leave,
}
import ./sea_time/model { ModelRoute }
import ./sea_time/plans { Application, Plan, Posting, Rotation }
import ./sea_time/records { Event, Issue }
import ./sea_time/requirements { Certificate }
import ./sea_time/samples { contract, days, march }

type Delay = Int where 0 <= it <= 20
type Few = Int where 1 <= it <= 3
type Span = Int where 0 <= it <= 60

// It starts `delay` days after the record's last day. Its yard stay may outlast the first tour.
data Job {
  ship: Ship,
  rank: Rank,
  delay: Delay,
  extra_days: Length,
  yard: Delay?,
  tours: Few,
  days_off: Length,
}

type Jobs = List<Job> where it.size <= 3

fn Job.tour(self, start: Int, number: Int) -> Contract {
  from = start + @delay + number * (@extra_days + 1 + @days_off)
  var tour = contract(from, from + @extra_days, berth: berth_of(@ship, @rank))
  if number == 0 and @yard is some(length) { tour.yard_stays.push(days(from, from + length)) }
  tour
}

fn Job.posting(self, start: Int) -> Posting {
  Posting { contract: @tour(start, 0), rotation: Rotation { tours: @tours, days_off: @days_off } }
}

// Returns the record with these tours added. One of a single day comes before one that goes on.
fn with_tours(take events: List<Event>, tours: [Contract]) -> List<Event> {
  for tour in tours.sorted_by(tour => (tour.period.from, tour.period.to)) {
    Contract { ship, gross_tonnage, waters, rank, period, yard_stays } = tour
    events.push(join(number_of(period.from), Berth { ship, gross_tonnage, waters, rank }))
    for stay in yard_stays { events.push(Event.yard_stay(stay)) }
    events.push(leave(number_of(period.to)))
  }

  events
}

fn number_of(day: Day) -> Int { Int(day) - Int(march(0)) }

data Wish { is_for_watch: Bool, delay: Span?, wait_days: Few, lasts_a_month: Bool }

type Wishes = List<Wish> where it.size <= 4

fn Wish.application(self, today: Int) -> Application {
  Application {
    certificate: if @is_for_watch { "Watch" } else { "Chief" },
    not_before: @delay.map(delay => march(today + delay - 2)),
    wait_days: @wait_days,
    valid_months: if @lasts_a_month { 1 } else { none },
  }
}

fn issue_for(application: Application, applied: Day) -> Issue {
  issued = applied + Day(application.wait_days)
  months = application.valid_months else return Issue { name: application.certificate, issued }
  var expires = issued
  while months_ending(expires + 1, months).has(issued) { expires += 1 }
  Issue { name: application.certificate, issued, expires }
}

// Returns the words that `status` has for a certificate, such as "can be kept", and its routes.
fn said_of(name: Str, on: Dossier) -> (Text, List<Text>) {
  lines = reports.status(on)
  start = lines.find_where(line => line.starts_with("{name}: ")) else panic("no headline")
  below = lines[start + 1..]
  end = below.find_where(line => line == "" or line.contains("day it expires")) else below.size
  (lines[start].trim_prefix("{name}: ").cut_text(" (").0, copy below[..end])
}

fn run_lines(
  name: Str,
  certificates: [Certificate],
  events: [Event],
  from: Day,
  until: Day,
) -> List<Text> {
  var said = Map<Day, (Text, List<Text>)>()
  for day in from..=until {
    said[day] = said_of(name, dossier_for(certificates, events, day))
  }

  var lines = List<Text>(), follows_can = false
  for run in said.entry_list().chunks_by(entry => entry.value.0) {
    (first, last, words) = (run[0].key, run[run.size - 1].key, run[0].value.0)
    lines.push("  {first} to {last}: {words}")
    for entry in run {
      if words.starts_with("can't") and (entry.key == first and follows_can or entry.key == until) {
        lines += ["    on {entry.key}:"] + entry.value.1.map(line => "    {line}")
      }
    }

    follows_can = words.starts_with("can ")
  }

  lines
}

// Returns the report below its heading, given a record that has the plan's tours. It fails if the
// plan's issues make that a record that's refused.
fn expected_lines(
  certificates: [Certificate],
  take events: List<Event>,
  plan: Plan,
  today: Day,
) -> List<Text> {
  var outcomes = plan.applications.map(_ => Text("  no day to apply on"))
  for day in today..=plan.until {
    for at, application in plan.applications {
      if outcomes[at].contains("issued") or day < (application.not_before else today) { continue }
      (words, _) = said_of(application.certificate, dossier_for(certificates, events, day))
      if words.starts_with("can't") { continue }
      issue = issue_for(application, day)
      expiry = if issue.expires == latest_day { "never expires" } else { "expires {issue.expires}" }
      outcomes[at] = "  apply on {Day(day)}: issued {issue.issued}, {expiry}"
      events.push(:certificate(issue))
    }
  }

  var lines = List<Text>()
  for name in ["Chief", "Watch"] {
    lines += ["", name] + run_lines(name, certificates, events, today, plan.until)
    for at, application in plan.applications {
      if application.certificate == name { lines.push(outcomes[at]) }
    }
  }

  lines
}

test "a plan is refused as its tours' offers would be, and else says what status will each day" (
  routes: [ModelRoute; 4],
  steps: Steps,
  jobs: Jobs,
  wishes: Wishes,
  days_ago: Length,
  span: Span,
) {
  set_time_limit(120s)
  certificates = [
    Certificate { name: "Chief", seek: [routes[0].to_route()], keep: [routes[1].to_route()] },
    Certificate { name: "Watch", seek: [routes[2].to_route()], keep: [routes[3].to_route()] },
  ]
  book = Logbook(steps)
  today = book.today - days_ago
  plan = Plan {
    until: march(today + span),
    postings: jobs.map(job => job.posting(book.today)),
    applications: wishes.map(wish => wish.application(today)),
  }

  var closed = book.whole, tours = List<Contract>()
  if book.aboard is not none { closed.push(leave(max(today, book.last_shipboard_event))) }
  for job in jobs {
    for number in 0..job.tours { tours.push(job.tour(book.today, number)) }
  }

  tours.sort_by(tour => tour.period.from)
  start = dossier_for(certificates, book.whole, march(today))
  for at, tour in tours {
    _ = dossier_for(certificates, with_tours(closed, tours[..at]), march(today))
        .try_offer(tour) catch refusal {
      expect (reports.plan(start, plan) catch found { ["{found}"] }) == ["{refusal}"]
      return
    }
  }

  heading = ["Ana, from {march(today)} to {plan.until}"]
    + reports.status(start).filter(line => line.starts_with("No leave"))
  expected = expected_lines(
    certificates,
    with_tours(closed, tours),
    plan,
    march(today),
  ) catch IssueConflict(_) {
    expect reports.plan(start, plan) fails IssueConflict { .. }
    return
  }

  expect reports.plan(start, plan) == heading + expected
}
