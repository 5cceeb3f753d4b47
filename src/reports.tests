// These try the reports on generated records.
import ./sea_time/dates { latest_day }
import ./sea_time/issues { IssueConflict }
import ./sea_time/logbooks { DaysAgo, Length, Logbook, Steps, dossier, leave }
import ./sea_time/model { ModelRoute }
import ./sea_time/records { Event, Issue }
import ./sea_time/samples { contract, days, march }

fn all_reports(of: Dossier, offered: Contract) -> List<List<Text>> {
  ahead = Plan { until: offered.period.to }
  [status(of), offer(of, offered), plan(of, ahead), explain(of, "Chief")]
}

// Returns the lines before the first blank one.
fn paragraph(lines: [Text]) -> List<Text> { copy lines[..lines.find("") else lines.size] }

// Returns the report with one more line at the end of its heading.
fn with_notice(report: [Text], take notice: Text) -> List<Text> {
  paragraph(report) + [notice] + report[paragraph(report).size..]
}

test "each report names a missing leave, and is otherwise as if it were on the day given" (
  route: ModelRoute,
  steps: Steps,
  days_ago: DaysAgo,
) {
  book = Logbook(steps)
  (today, offered) = (book.today - days_ago, contract(book.today, book.today + 5))
  found = all_reports(dossier(route, book.whole, today), offered)
  some((ship, _)) = book.aboard else {
    expect not found.any(report => report.any(line => line.contains("leave")))
    return
  }

  end = max(today, book.last_shipboard_event)
  notice = "No leave from {ship.name} is recorded, so that voyage is taken to end on {march(end)}."
  for at, report in all_reports(dossier(route, book.whole + [leave(end)], today), offered) {
    expect found[at] == with_notice(report, notice)
  }
}

// There are so few days that an issue often falls on today, or on an end of the contract.
type EarlyDay = Int where 1 <= it <= 8
type Paper = chief | watch

// With no length, it never expires.
data Granted { paper: Paper, on: EarlyDay, length: Length? }

fn Paper.title(self) -> Text {
  if self is :chief { "Chief" } else { "Watch" }
}

fn Granted.event(self) -> Event {
  expires = @length.map(length => march(@on + length)) else latest_day
  :certificate(Issue { name: @paper.title(), issued: march(@on), expires })
}

fn first_for_life(paper: Paper, issues: [Granted]) -> Int? {
  issues.filter(issue => issue.paper == paper and issue.length is none).map(issue => issue.on).min()
}

fn Granted.expires_after_life(self, issues: [Granted]) -> Bool {
  @length is not none and first_for_life(@paper, issues) is some(first) and first < @on
}

// Leaves out the issues that would get the record refused.
fn acceptable(issues: [Granted]) -> List<Granted> {
  issues.filter(issue => not issue.expires_after_life(issues))
}

test "a record is refused just if an issue expires after one for life, and the earliest is named" (
  route: ModelRoute,
  issues: List<Granted>,
  today: EarlyDay,
) {
  events = issues.map(issue => issue.event())
  later = issues.filter(issue => issue.expires_after_life(issues)).min_by(issue => issue.on) else {
    expect dossier(route, events, today).events == events
    return
  }

  expect dossier(route, events, today) fails IssueConflict { certificate, for_life, expiring }
    and (certificate, expiring) == (later.paper.title(), march(later.on))
    and first_for_life(later.paper, issues).map(first => march(first)) == for_life
}

// Returns the verdict on this certificate, and the lines below it.
fn section(report: [Text], paper: Paper) -> List<Text> {
  start = report.find_where(line => line.starts_with("{paper.title()}: ")) else panic("no verdict")
  paragraph(report[start..])
}

test "an offer says that it's judged as issued just if the first issue comes by the contract's end" (
  route: ModelRoute,
  drawn: List<Granted>,
  today: EarlyDay,
  from: EarlyDay,
  length: Length,
) {
  issues = acceptable(drawn)
  report =
    offer(dossier(route, issues.map(issue => issue.event()), today), contract(from, from + length))
  for paper in Paper.all {
    lines = section(report, paper)
    notices = lines.filter(line => line.contains("already issued"))
    first = issues.filter(issue => issue.paper == paper).map(issue => issue.on).min()
    if first is some(day) and today < day <= from + length {
      expect notices
        == ["  It's judged as already issued, since the record plans that for {march(day)}."]
      expect lines[1] == notices[0]
    } else {
      expect notices.is_empty()
    }
  }
}

// This asks `status` about each of the contract's days.
test "an offer accounts for each of its days on which a certificate has expired, and no other" (
  route: ModelRoute,
  drawn: List<Granted>,
  today: EarlyDay,
  from: EarlyDay,
  length: EarlyDay,
) {
  events = acceptable(drawn).map(issue => issue.event())
  to = from + length - 1
  report = offer(dossier(route, events, today), contract(from, to))
  for paper in Paper.all {
    var expected = List<Text>(), lapsed_since: Int? = none
    for day in from..=to {
      if section(status(dossier(route, events, day)), paper)[0].contains("(expired") {
        lapsed_since = lapsed_since else day
      } else if lapsed_since.take() is some(first) {
        expected.push(
          "  It isn't valid from {days(first, day - 1)}, "
            + "so service on those days that needs it isn't counted."
        )
      }
    }

    lines = section(report, paper)
    expect lines.filter(line => line.contains("isn't valid from")) == expected
    expect lines.any(line => line.contains("isn't valid after")) == (lapsed_since is not none)
  }
}

test "an offer's heading says just when the contract starts before today, and it's still judged" (
  route: ModelRoute,
  today: EarlyDay,
  from: EarlyDay,
  length: Length,
) {
  offered = contract(from, from + length)
  on_its_first_day = offer(dossier(route, [], from), offered)
  notice = "The contract starts before today, and is judged as if served from its start."
  expect not on_its_first_day.has(notice)
  expect offer(dossier(route, [], today), offered)
    == if from < today { with_notice(on_its_first_day, notice) } else { on_its_first_day }
}

test "from the day of an issue for life, no report asks for service to keep it" (
  route: ModelRoute,
  drawn: List<Granted>,
  today: EarlyDay,
  last_day: EarlyDay,
) {
  issues = acceptable(drawn)
  first = first_for_life(:watch, issues) else return
  held = dossier(route, issues.map(issue => issue.event()), today)
  expect (section(status(held), :watch) == ["Watch: can be kept (never expires)"])
    == (first <= today)
  if first <= today {
    expect section(explain(held, "Watch"), :watch) == ["Watch: no service is needed"]
  }

  if first <= last_day {
    lines = section(offer(held, contract(last_day, last_day)), :watch)
    expect lines.filter(line => not line.contains("already issued"))
      == ["Watch: qualifies without the contract"]
  }
}
