import ./amounts { full_rate }
import ./careers { Berth }
import ./model { DayNumber, Entry, ModelRoute }
import ./progress { Tracker }
import ./samples { as_mate, at_sea, cadet, days, march, mate, on_course, rate, stretch, watch_held }

test "each day that earns nothing has its reason" {
  route = Route { name: "route", days: 1, credits: [on_course, as_mate], within_months: 1 }
  career = Career {
    stretches: [
      stretch(20, 21, :training("radar")),
      stretch(1, 2, :sea(cadet)),
      stretch(3, 15, :sea(mate)),
      stretch(16, 99, :sea(mate)),
    ],
    holdings: [watch_held(6, 99)],
  }

  expect Statement(route, career, march(40)).lines.map(line => (line.period, line.outcome)) == [
    (days(1, 2), :not_accepted),
    (days(3, 5), :uncertified("Watch")),
    (days(6, 9), :too_old),
    (days(10, 40), :credited("as mate", full_rate)),
    (days(20, 21), :counted_elsewhere),
  ]
}

test "a day is of handover, however old, only if that alone keeps a credit from paying" {
  new_aboard = Credit { ..at_sea, handover_days: 2 }
  slow = Credit { ..at_sea, name: "slow", rate: rate("1/2") }
  (other, today, outcome) = each(
    (on_course, 2, Outcome.handover),
    (on_course, 99, Outcome.handover),
    (as_mate, 2, Outcome.handover),
    (slow, 2, Outcome.credited("slow", slow.rate)),
    (slow, 99, Outcome.too_old),
  )
  credits: List<Credit> = each([new_aboard, other], [other, new_aboard])
  route = Route { name: "route", days: 1, credits, within_months: 1 }
  career = Career { stretches: [stretch(1, 2, :sea(mate)), stretch(1, 2, :training("radar"))] }
  expect Statement(route, career, march(today)).lines[0]
    == Line { period: days(1, 2), activity: :sea(mate), outcome }
}

test "two runs of days share a line if their berths differ only in the capitals of the ship" {
  (next, line_count) = each(
    (Berth { ..mate, ship: "AURORA" }, 1),
    (Berth { ..mate, ship: "Aurora II" }, 2),
    (Berth { ..mate, gross_tonnage: 1 }, 2),
    (Berth { ..mate, waters: "coastal" }, 2),
    (cadet, 2),
  )
  career = Career { stretches: [stretch(1, 2, :sea(mate)), stretch(3, 4, :sea(next))] }
  route = Route { name: "route", days: 1, credits: [] }
  expect Statement(route, career, march(4)).lines.size == line_count
}

test "the lines add up to the route's total" (
  drawn: ModelRoute,
  entries: List<Entry>,
  day: DayNumber,
) {
  (route, career) = (drawn.to_route(), model.career_of(entries))
  expect Statement(route, career, march(day)).lines.sum(line => line.earned().parts)
    == Tracker(route, career).progress(march(day)).total.earned.parts
}

test "the lines are the same if each day is judged on its own" (
  drawn: ModelRoute,
  entries: List<Entry>,
  day: DayNumber,
) {
  (route, career) = (drawn.to_route(), model.career_of(entries))
  var by_day = Career { ..career, stretches: [] }
  for whole in career.stretches {
    for served in whole.period.from..=whole.period.to {
      by_day.stretches.push(Stretch { ..whole, period: Period { from: served, to: served } })
    }
  }

  expect Statement(route, career, march(day)) == Statement(route, by_day, march(day))
}
