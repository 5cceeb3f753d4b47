import ./careers { Holding }
import ./dates { latest_day }
import ./model { Entry, FirstDay, ModelRoute }
import ./requirements { Route }
import ./samples { at_sea, days, march, mate, stretch, watch_for_life, watch_held }

const five_in_a_month: Route = Route {
  name: "recent",
  days: 5,
  credits: [at_sea],
  within_months: 1,
}

const watch: Certificate = Certificate {
  name: "Watch",
  seek: [five_in_a_month],
  keep: [five_in_a_month],
}

// She's at sea on days 1 to 10, so she has enough from day 5 through day 36.
fn runs(take holdings: List<Holding>, period: Period) -> List<Run> {
  Timeline(watch, Career { stretches: [stretch(1, 10, :sea(mate))], holdings }, period).runs
}

fn days_shown(found: [Run]) -> List<Day> {
  found.flat_map(run => run.figures.map(figures => figures.day))
}

test "a run ends when she gains or loses the chance, or the certificate" {
  found = runs([watch_held(20, 39)], days(1, 50))
  expect found.map(run => (run.period, run.answer)) == [
    (days(1, 4), Answer { qualifies: false, goal: :sought }),
    (days(5, 19), Answer { qualifies: true, goal: :sought }),
    (days(20, 36), Answer { qualifies: true, goal: :kept }),
    (days(37, 39), Answer { qualifies: false, goal: :kept }),
    (days(40, 50), Answer { qualifies: false, goal: :renewed }),
  ]
  expect days_shown(found) == [march(37), march(50)]
}

test "a run goes on through a renewal, and an issue for life" {
  found = runs([watch_held(5, 9), watch_held(10, 29), watch_for_life(30)], days(5, 50))
  expect found.map(run => run.period) == [days(5, 50)]
}

test "a day's figures are given once, and not for what came before the period" {
  expect days_shown(runs([], days(36, 37))) == [march(37)]
  expect days_shown(runs([], days(37, 38))) == [march(38)]
}

test "a period may be the calendar's last day" {
  last = Period { from: latest_day, to: latest_day }
  expect runs([], last).map(run => run.period) == [last]
}

type DaysAhead = Int where 0 <= it <= 50

test "each day's answer matches the model's" (
  seek: ModelRoute,
  keep: ModelRoute,
  entries: List<Entry>,
  from: FirstDay,
  days_ahead: DaysAhead,
) {
  certificate = Certificate { name: "Watch", seek: [seek.to_route()], keep: [keep.to_route()] }
  found = Timeline(certificate, model.career_of(entries), days(from, from + days_ahead)).runs
  for day in from..=from + days_ahead {
    expected = if model.has_watch_for_life(entries, day) {
      Answer { qualifies: true, goal: :kept }
    } else if model.was(entries, :holding_watch, day) {
      Answer { qualifies: model.qualifies([keep], entries, day), goal: :kept }
    } else if entries.any(entry => entry.doing is :holding_watch and entry.from <= day) {
      Answer { qualifies: model.qualifies([keep], entries, day), goal: :renewed }
    } else {
      Answer { qualifies: model.qualifies([seek], entries, day), goal: :sought }
    }

    expect found.filter(run => run.period.has(march(day))).map(run => run.answer) == [expected]
  }

  for at in 1..found.size { expect found[at].answer != found[at - 1].answer }
}
