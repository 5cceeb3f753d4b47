// The lemmas behind proved_plans.stet.
part of proved_plans

proof fn same_days_give_same_routes(a: Career, b: Career, certificate: Certificate, day: Day) {
  require has_same_days(a, b)
  claim was_issued(certificate, a, day) == was_issued(certificate, b, day)
  claim routes_for(certificate, a, day) == routes_for(certificate, b, day)

  prove every holding in a.holdings + b.holdings {
    is_held(holding.certificate, a, Int(holding.period.from))
      and is_held(holding.certificate, b, Int(holding.period.from))
  }
}

proof fn same_days_give_same_figures(
  a: Career,
  b: Career,
  routes: [Route],
  day: Day,
  for_a: [Progress],
  for_b: [Progress],
) {
  require has_same_days(a, b)
  require is_progress_of_each(for_a, routes, a, day), is_progress_of_each(for_b, routes, b, day)
  claim for_a == for_b

  prove every at, route in routes { for_a[at] == for_b[at] } by {
    same_days_give_same_progress(a, b, route, day, for_a[at], for_b[at])
  }
}

proof fn same_days_give_same_progress(
  a: Career,
  b: Career,
  route: Route,
  day: Day,
  for_a: Progress,
  for_b: Progress,
) {
  require has_same_days(a, b), is_progress(for_a, route, a, day), is_progress(for_b, route, b, day)
  claim for_a == for_b

  (start, end) = (Int(counted_period(route, day).from), Int(day) + 1)
  same_days_lack_the_same(a, b, route.prerequisites, day)
  same_days_give_same_total(a, b, route.credits, start, end)
  same_days_give_same_total(a, b, route.credits, Int(earliest_day), start)
}

proof fn same_days_lack_the_same(a: Career, b: Career, names: [Text], day: Day) {
  require has_same_days(a, b)
  claim names.filter(name => not is_held(name, a, Int(day)))
    == names.filter(name => not is_held(name, b, Int(day)))

  if names.size > 0 { same_days_lack_the_same(a, b, names[..names.size - 1], day) }
}
