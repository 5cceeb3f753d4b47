// The lemmas behind proved_splits.stet.
part of proved_splits

proof fn splitting_changes_no_page(at: Int, whole: [Event], split: [Event], day: Day) {
  require is_split_at(at, whole, split), is_log(split), is_consistent(whole)
  claim page_for(split, day) == page_for(whole, day)

  if split[at].day() <= day { page_has_latest_berth(whole[..at], day) }
  same_sequel_gives_same_page(split[..at + 2], whole[..at], whole[at..], day)
}

proof fn page_has_latest_berth(log: [Event], day: Day) {
  require is_consistent(log), every event in log { event.day() <= day }
  claim if not is_ashore(log, log.size) { page_for(log, day).berth == latest_berth(log) }
}

proof fn same_sequel_gives_same_page(a: [Event], b: [Event], sequel: [Event], day: Day) {
  require page_for(a, day) == page_for(b, day)
  claim page_for(a + sequel, day) == page_for(b + sequel, day)
}

proof fn same_sequel_gives_same_berth(a: [Event], b: [Event], sequel: [Event]) {
  require latest_berth(a) == latest_berth(b)
  claim latest_berth(a + sequel) == latest_berth(b + sequel)
}

spec fn has_same_days(a: Career, b: Career) -> Bool {
  every day: Day {
    (every activity: Activity {
      has_day(a.stretches, day, activity) == has_day(b.stretches, day, activity)
    }) and every name: Text { is_held(name, a, Int(day)) == is_held(name, b, Int(day)) }
  }
}

proof fn same_pages_give_same_days(
  a: Career,
  a_events: [Event],
  a_log: [Event],
  b: Career,
  b_events: [Event],
  b_log: [Event],
) {
  require is_career_of(a, a_events, a_log), is_career_of(b, b_events, b_log)
  require has_same_papers(a_events, b_events)
  require every day: Day { page_for(a_log, day) == page_for(b_log, day) }
  claim has_same_days(a, b)
}

proof fn same_days_earn_the_same(a: Career, b: Career, credit: Credit, day: Int) {
  require has_same_days(a, b)
  claim if earns(credit, a, day) { earns(credit, b, day) }
}

proof fn same_days_give_same_total(a: Career, b: Career, credits: [Credit], start: Int, end: Int) {
  require has_same_days(a, b)
  claim total_worth(credits, a, start, end) == total_worth(credits, b, start, end)

  prove every day in start..end { worth(credits, a, day) == worth(credits, b, day) } by {
    prove every credit in credits { earns(credit, a, day) == earns(credit, b, day) } by {
      // Each career earns on any day that the other does.
      same_days_earn_the_same(a, b, credit, day)
      same_days_earn_the_same(b, a, credit, day)
    }
  }
}

proof fn same_days_meet_the_same(a: Career, b: Career, route: Route, day: Day) {
  require has_same_days(a, b)
  claim meets(route, a, day) == meets(route, b, day)

  (start, end) = (Int(counted_period(route, day).from), Int(day) + 1)
  same_days_give_same_total(a, b, route.credits, start, end)
}

proof fn same_days_give_same_answer(a: Career, b: Career, certificate: Certificate, day: Day) {
  require has_same_days(a, b)
  claim qualifies_for(certificate, a, day) == qualifies_for(certificate, b, day)

  prove every holding in a.holdings + b.holdings {
    is_held(holding.certificate, a, Int(holding.period.from))
      and is_held(holding.certificate, b, Int(holding.period.from))
  }

  prove every route in routes_for(certificate, a, day) {
    meets(route, a, day) == meets(route, b, day)
  } by {
    same_days_meet_the_same(a, b, route, day)
  }
}
