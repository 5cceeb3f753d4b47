import ./amounts { full_rate }
import ./careers { Berth }
import ./model { DayNumber, Entry, Plan }
import ./progress { Tracker }
import ./samples { as_mate, cadet, days, march, mate, on_course, stretch, watch_held }

test "each day that earns nothing has its reason" {
  route = Route { name: "route", days: 1, credits: [on_course, as_mate], within_months: 1 }
  career = Career {
    stretches: [
      stretch(20, 21, :training("radar")),
      stretch(1, 2, :sea(cadet)),
      stretch(3, 15, :sea(mate)),
      stretch(16, 99, :sea(mate)),
    ],
    holdings: [watch_held(6, 99)],
  }

  expect Statement(route, career, march(40)).lines.map(line => (line.period, line.outcome)) == [
    (days(1, 2), :not_accepted),
    (days(3, 5), :uncertified("Watch")),
    (days(6, 9), :too_old),
    (days(10, 40), :credited("as mate", full_rate)),
    (days(20, 21), :counted_elsewhere),
  ]
}

test "two runs of days share a line if their berths differ only in the capitals of the ship" {
  (next, line_count) = each(
    (Berth { ..mate, ship: "AURORA" }, 1),
    (Berth { ..mate, ship: "Aurora II" }, 2),
    (Berth { ..mate, gross_tonnage: 1 }, 2),
    (Berth { ..mate, waters: "coastal" }, 2),
    (cadet, 2),
  )
  career = Career { stretches: [stretch(1, 2, :sea(mate)), stretch(3, 4, :sea(next))] }
  route = Route { name: "route", days: 1, credits: [] }
  expect Statement(route, career, march(4)).lines.size == line_count
}

test "the lines add up to the route's total" (plan: Plan, entries: List<Entry>, day: DayNumber) {
  (route, career) = (plan.route(), model.career_of(entries))
  expect Statement(route, career, march(day)).lines.sum(line => line.earned().parts)
    == Tracker(route, career).progress(march(day)).total.earned.parts
}
