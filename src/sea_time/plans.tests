import ./samples { contract, days, march, period }

fn rotating(take first: Contract, tours: TourCount, days_off: DayCount) -> Posting {
  Posting { contract: first, rotation: Rotation { tours, days_off } }
}

test "a rotation's tours are of equal length, and only the first has the yard stays" {
  first = contract(1, 10, [days(9, 20)])
  expect rotating(first, 3, 5).tours() == [first, contract(16, 25), contract(31, 40)]
  expect rotating(first, 2, 0).tours() == [first, contract(11, 20)]
  expect rotating(first, 1, Int.max_value()).tours() == [first]
}

test "tours are in order of first day, and ties are as listed" {
  (one, other) = each(("Vega", "Polaris"), ("Polaris", "Vega"))
  postings: List<Posting> = [
    Posting { contract: Contract { ..contract(21, 40), ship: one } },
    rotating(Contract { ..contract(1, 1), ship: other }, 3, 19),
  ]
  expect Plan { until: march(1), postings }.tours().map(tour => (tour.ship, tour.period))
    == [(other, days(1, 1)), (one, days(21, 40)), (other, days(21, 21)), (other, days(41, 41))]
}

test "a tour may end on the calendar's last day, but no later" {
  first = Contract { ..contract(1, 1), period: period("9999-12-01", "9999-12-10") }
  expect rotating(first, 2, 11).tours()[1].period == period("9999-12-22", "9999-12-31")
  expect rotating(first, 2, each(12, 21, 22, Int.max_value())).tours() fails :tour_too_late(_)
}
