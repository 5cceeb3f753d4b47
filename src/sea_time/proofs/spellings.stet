// The lemmas behind proved_spellings.stet.
part of proved_spellings

spec fn is_same_berth_or_none(a: Berth?, b: Berth?) -> Bool {
  berth = a else return b is none
  b is some(other) and is_same_berth(berth, other)
}

spec fn is_same_activity(a: Activity, b: Activity) -> Bool {
  match a {
    :sea(berth) => b is :sea(other) and is_same_berth(berth, other)
    :yard(berth) => b is :yard(other) and is_same_berth(berth, other)
    :training(_) => a == b
  }
}

spec fn is_same_page(a: Page, b: Page) -> Bool {
  is_same_berth_or_none(a.berth, b.berth)
    and a.joined == b.joined
    and a.ships_in_yard == b.ships_in_yard
    and a.earlier.size == b.earlier.size
    and every at in 0..a.earlier.size {
      is_same_activity(a.earlier[at].activity, b.earlier[at].activity)
        and a.earlier[at].joined == b.earlier[at].joined
    }
}

proof fn capitals_change_no_berth(a: [Event], b: [Event]) {
  require is_respelling(a, b)
  claim is_same_berth_or_none(latest_berth(a), latest_berth(b))

  if a.size > 0 { capitals_change_no_berth(a[..a.size - 1], b[..b.size - 1]) }
}

proof fn capitals_change_no_voyage(a: [Event], b: [Event]) {
  require is_respelling(a, b)
  claim voyage_start(a) == voyage_start(b)

  if a.size > 0 {
    capitals_change_no_berth(a[..a.size - 1], b[..b.size - 1])
    capitals_change_no_voyage(a[..a.size - 1], b[..b.size - 1])
  }
}

proof fn capitals_change_no_page(a: [Event], b: [Event], day: Day) {
  require is_respelling(a, b)
  claim is_same_page(page_for(a, day), page_for(b, day))

  if a.size > 0 {
    capitals_change_no_voyage(a, b)
    capitals_change_no_page(a[..a.size - 1], b[..b.size - 1], day)
  }
}

proof fn capitals_lose_no_service(
  a: Career,
  a_events: [Event],
  a_log: [Event],
  b: Career,
  b_events: [Event],
  b_log: [Event],
  day: Day,
  credit: Credit,
) {
  require is_career_of(a, a_events, a_log), is_career_of(b, b_events, b_log)
  require is_respelling(a_log, b_log), has_same_papers(a_events, b_events)
  claim if has_service(a, Int(day), credit) { has_service(b, Int(day), credit) }

  capitals_change_no_page(a_log, b_log, day)
  stretches_have_their_days(a)
  page = page_for(b_log, day)
  prove every duty in page.earlier { has_day(b.stretches, day, duty) }
  prove if page.berth is some(berth) { has_day(b.stretches, day, page.duty_in(berth)) }
}

proof fn capitals_change_no_day(
  a: Career,
  a_events: [Event],
  a_log: [Event],
  b: Career,
  b_events: [Event],
  b_log: [Event],
) {
  require is_career_of(a, a_events, a_log), is_career_of(b, b_events, b_log)
  require is_respelling(a_log, b_log), has_same_papers(a_events, b_events)
  claim has_same_days(a, b)

  prove every day: Day {
    every credit: Credit {
      has_service(a, Int(day), credit) == has_service(b, Int(day), credit)
    }
  } by {
    capitals_lose_no_service(a, a_events, a_log, b, b_events, b_log, day, credit)
    capitals_lose_no_service(b, b_events, b_log, a, a_events, a_log, day, credit)
  }
}
