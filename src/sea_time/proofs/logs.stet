// What more events at the end of a log do to its latest berth, and to a day's page.
import ../dates { Day }
import ../diaries { is_ashore, is_consistent, latest_berth, page_for, ship_named, voyage_start }
import ../records { Event }

// Two logs that go on alike end in one berth, if they were in one or the sequel starts with a join.
pub proof fn same_sequel_gives_same_berth(a: [Event], b: [Event], sequel: [Event]) {
  require latest_berth(a) == latest_berth(b) or sequel.first() is some(:join(_))
  claim latest_berth(a + sequel) == latest_berth(b + sequel)

  if sequel.size > 1 {
    same_sequel_gives_same_berth(a, b, sequel[..sequel.size - 1])
  }
}

// Whether both logs leave the seafarer aboard, in one berth, on a voyage that began on one day.
pub spec fn is_same_voyage(a: [Event], b: [Event]) -> Bool {
  not is_ashore(a, a.size)
    and not is_ashore(b, b.size)
    and latest_berth(a) == latest_berth(b)
    and voyage_start(a) == voyage_start(b)
}

pub proof fn same_sequel_gives_same_page(a: [Event], b: [Event], sequel: [Event], day: Day) {
  require is_same_voyage(a, b), page_for(a, day) == page_for(b, day)
  claim voyage_start(a + sequel) == voyage_start(b + sequel)
  claim page_for(a + sequel, day) == page_for(b + sequel, day)

  if sequel.size > 0 {
    earlier = sequel[..sequel.size - 1]
    same_sequel_gives_same_berth(a, b, earlier)
    same_sequel_gives_same_page(a, b, earlier, day)
  }
}

pub proof fn page_has_latest_berth(log: [Event], day: Day) {
  require is_consistent(log), every event in log { event.day() <= day }
  claim if not is_ashore(log, log.size) { page_for(log, day).berth == latest_berth(log) }
  claim page_for(log, day).joined == voyage_start(log)
}

pub proof fn later_events_change_no_page(log: [Event], later: [Event], day: Day) {
  require every event in later { event.day() > day }
  claim page_for(log + later, day) == page_for(log, day)
}

pub proof fn nothing_is_left_earlier(log: [Event], day: Day) {
  require is_consistent(log), every event in log { event.day() < day }
  claim page_for(log, day).earlier.size == 0
  claim if is_ashore(log, log.size) { page_for(log, day).berth is none }
}

pub proof fn yard_stays_change_only_the_yard(log: [Event], stays: [Event], ship: Text, day: Day) {
  spec before = page_for(log, day)
  spec after = page_for(log + stays, day)

  require before.berth is some(berth) and berth.ship == ship
  require every event in stays { event is :yard(_) }

  claim after.berth == before.berth
    and after.joined == before.joined
    and after.earlier == before.earlier
  claim after.ships_in_yard.has(ship_named(ship))
    == (before.ships_in_yard.has(ship_named(ship))
      or any event in stays { event is :yard(stay) and stay.from <= day <= stay.to })
}
