// When two careers have the same kinds of days, and why they then get the same answers and figures.
import ../careers { Career, is_held, is_held_for_life }
import ../dates { Day, covers, earliest_day }
import ../diaries { Duty, has_day, has_same_papers, is_career_of, page_for }
import ../dossiers { Dossier }
import ../ledgers { earns, has_service, total_worth, worth }
import ../progress { Progress, counted_period, is_progress, meets }
import ../records { Event, has_every_leave }
import ../requirements { Certificate, Credit, Route }
import ../standings { is_progress_of_each, qualifies_for, routes_for, was_issued }

pub spec fn has_same_days(a: Career, b: Career) -> Bool {
  every day: Day {
    (every credit: Credit {
      has_service(a, Int(day), credit) == has_service(b, Int(day), credit)
    })
      and (every name: Text { is_held(name, a, Int(day)) == is_held(name, b, Int(day)) })
      and every name: Text {
        is_held_for_life(name, a, day) == is_held_for_life(name, b, day)
      }
  }
}

// Names each stretch's duty, so that what's known of every duty can be applied to it.
pub proof fn stretches_have_their_days(career: Career) {
  claim every day: Day {
    every stretch in career.stretches {
      if covers(stretch.period, Int(day)) {
        has_day(career.stretches, day, Duty { activity: stretch.activity, joined: stretch.joined })
      }
    }
  }
}

pub proof fn same_duties_give_same_service(a: Career, b: Career) {
  require every day: Day {
    every duty: Duty {
      has_day(a.stretches, day, duty) == has_day(b.stretches, day, duty)
    }
  }

  claim every day: Day {
    every credit: Credit {
      has_service(a, Int(day), credit) == has_service(b, Int(day), credit)
    }
  }

  stretches_have_their_days(a)
  stretches_have_their_days(b)
}

pub proof fn same_pages_give_same_days(
  a: Career,
  a_events: [Event],
  a_log: [Event],
  b: Career,
  b_events: [Event],
  b_log: [Event],
) {
  require is_career_of(a, a_events, a_log), is_career_of(b, b_events, b_log)
  require has_same_papers(a_events, b_events)
  require every day: Day { page_for(a_log, day) == page_for(b_log, day) }
  claim has_same_days(a, b)

  same_duties_give_same_service(a, b)
}

pub proof fn same_record_gives_same_days(a: Dossier, b: Dossier) {
  require has_every_leave(a.events), b.events == a.events
  claim has_same_days(a.career, b.career)

  same_duties_give_same_service(a.career, b.career)
}

proof fn same_days_earn_the_same(a: Career, b: Career, credit: Credit, day: Int) {
  require has_same_days(a, b)
  claim if earns(credit, a, day) { earns(credit, b, day) }
}

pub proof fn same_days_give_same_total(
  a: Career,
  b: Career,
  credits: [Credit],
  start: Int,
  end: Int,
) {
  require has_same_days(a, b)
  claim total_worth(credits, a, start, end) == total_worth(credits, b, start, end)

  prove every day in start..end { worth(credits, a, day) == worth(credits, b, day) } by {
    prove every credit in credits { earns(credit, a, day) == earns(credit, b, day) } by {
      // Each career earns on any day that the other does.
      same_days_earn_the_same(a, b, credit, day)
      same_days_earn_the_same(b, a, credit, day)  // This is the other direction.
    }
  }
}

proof fn same_days_meet_the_same(a: Career, b: Career, route: Route, day: Day) {
  require has_same_days(a, b)
  claim meets(route, a, day) == meets(route, b, day)

  (start, end) = (Int(counted_period(route, day).from), Int(day) + 1)
  same_days_give_same_total(a, b, route.credits, start, end)
}

pub proof fn same_days_give_same_routes(a: Career, b: Career, certificate: Certificate, day: Day) {
  require has_same_days(a, b)
  claim was_issued(certificate, a, day) == was_issued(certificate, b, day)
  claim routes_for(certificate, a, day) == routes_for(certificate, b, day)

  prove every holding in a.holdings + b.holdings {
    is_held(holding.certificate, a, Int(holding.period.from))
      and is_held(holding.certificate, b, Int(holding.period.from))
  }
}

pub proof fn same_days_give_same_answer(a: Career, b: Career, certificate: Certificate, day: Day) {
  require has_same_days(a, b)
  claim qualifies_for(certificate, a, day) == qualifies_for(certificate, b, day)

  same_days_give_same_routes(a, b, certificate, day)
  prove every route in routes_for(certificate, a, day) {
    meets(route, a, day) == meets(route, b, day)
  } by {
    same_days_meet_the_same(a, b, route, day)
  }
}

proof fn same_days_lack_the_same(a: Career, b: Career, names: [Text], day: Day) {
  require has_same_days(a, b)
  claim names.filter(name => not is_held(name, a, Int(day)))
    == names.filter(name => not is_held(name, b, Int(day)))

  if names.size > 0 { same_days_lack_the_same(a, b, names[..names.size - 1], day) }
}

proof fn same_days_give_same_progress(
  a: Career,
  b: Career,
  route: Route,
  day: Day,
  for_a: Progress,
  for_b: Progress,
) {
  require has_same_days(a, b), is_progress(for_a, route, a, day), is_progress(for_b, route, b, day)
  claim for_a == for_b

  (start, end) = (Int(counted_period(route, day).from), Int(day) + 1)
  same_days_lack_the_same(a, b, route.prerequisites, day)
  same_days_give_same_total(a, b, route.credits, start, end)
  same_days_give_same_total(a, b, route.credits, Int(earliest_day), start)
}

pub proof fn same_days_give_same_figures(
  a: Career,
  b: Career,
  routes: [Route],
  day: Day,
  for_a: [Progress],
  for_b: [Progress],
) {
  require has_same_days(a, b)
  require is_progress_of_each(for_a, routes, a, day), is_progress_of_each(for_b, routes, b, day)
  claim for_a == for_b

  prove every at, route in routes { for_a[at] == for_b[at] } by {
    same_days_give_same_progress(a, b, route, day, for_a[at], for_b[at])
  }
}
