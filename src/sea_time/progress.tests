import ./samples { as_mate, at_sea, cadet, in_yard, march, mate, on_course, stretch, watch_held }

fn route_of(days: DayCount, take credits: List<Credit>) -> Route {
  Route { name: "route", days, credits }
}

test "half a day short is short" {
  tracker = Tracker(route_of(10, [in_yard]), Career { stretches: [stretch(1, 30, :yard(cadet))] })
  expect tracker.progress(march(19)).total.days_short() == 1
  expect not tracker.progress(march(19)).is_met()
  expect tracker.progress(march(20)).is_met()
}

test "service is dropped a day at a time as it grows too old" {
  route = Route { ..route_of(10, [at_sea]), within_months: 1 }
  tracker = Tracker(route, Career { stretches: [stretch(1, 10, :sea(cadet))] })
  expect tracker.progress(march(each(29, 30, 31))).is_met()

  first_of_april = tracker.progress(march(32))
  expect not first_of_april.is_met()
  expect "{first_of_april.total.earned} and {first_of_april.too_old}" == "9 and 1"
}

test "a minimum has to be met as well as the total, and its days aren't added twice" {
  route = route_of(10, [at_sea, Credit { ..as_mate, min_days: 5 }])
  tracker = Tracker(route, Career {
    stretches: [stretch(1, 30, :sea(mate))],
    holdings: [watch_held(11, 99)],
  })

  expect not tracker.progress(march(14)).is_met()

  progress = tracker.progress(march(15))
  expect progress.is_met()
  expect "{progress.total.earned} and {progress.minimums[0].earned}" == "15 and 5"
}

test "one day may meet two minimums, though it counts once in the total" {
  route = route_of(10, [Credit { ..at_sea, min_days: 9 }, Credit { ..on_course, min_days: 6 }])
  career = Career { stretches: [stretch(1, 9, :sea(cadet)), stretch(1, 9, :training("radar"))] }
  progress = Tracker(route, career).progress(march(9))
  expect progress.minimums.map(minimum => minimum.days_short()) == [0, 0]
  expect "{progress.total.earned}" == "9"
}

test "a prerequisite has to be valid on the day" {
  route = Route { ..route_of(0, []), prerequisites: ["Watch"] }
  tracker = Tracker(route, Career { holdings: [watch_held(5, 9)] })
  expect tracker.progress(march(each(5, 9))).is_met()
  expect tracker.progress(march(each(4, 10))).missing_prerequisites == ["Watch"]
}
