// What a record means, one day at a time. The fold in records.stet is proved to agree with this,
// and the two mustn't share any logic.

pub module

import ./careers { Activity, Berth, Career, Stretch, is_held, is_held_for_life }
import ./dates { Day, covers, earliest_day, latest_day }
import ./records { Event, Join }

// What the seafarer did on a day, and the first day of the voyage or the course that it was part
// of.
pub data Duty { activity: Activity, joined: Day }

// Whether the career has just the days and the certificates that the record gives.
pub spec fn is_career_of(career: Career, events: [Event], log: [Event]) -> Bool {
  (every day: Day {
    every duty: Duty {
      has_day(career.stretches, day, duty) == (trained(events, day, duty) or served(log, day, duty))
    }
  })
    and every day: Day {
      every name: Text {
        is_held(name, career, Int(day)) == was_certified(events, day, name)
          and is_held_for_life(name, career, day) == was_certified_for_life(events, day, name)
      }
    }
}

pub spec fn has_day(stretches: [Stretch], day: Day, duty: Duty) -> Bool {
  any stretch in stretches {
    covers(stretch.period, Int(day))
      and stretch.activity == duty.activity
      and stretch.joined == duty.joined
  }
}

pub spec fn trained(events: [Event], day: Day, duty: Duty) -> Bool {
  any event in events {
    event is :training(training)
      and training.from <= day <= training.to
      and duty == Duty { activity: :training(training.course), joined: training.from }
  }
}

pub spec fn was_certified(events: [Event], day: Day, name: Text) -> Bool {
  any event in events {
    event is :certificate(issue) and issue.issued <= day <= issue.expires and issue.name == name
  }
}

pub spec fn was_certified_for_life(events: [Event], day: Day, name: Text) -> Bool {
  any event in events {
    event is :certificate(issue)
      and issue.issued <= day
      and issue.expires == latest_day
      and issue.name == name
  }
}

// Whether every issue that's dated later than one for life, of the same certificate, is for life.
pub spec fn do_issues_agree(events: [Event]) -> Bool {
  every event in events {
    if event is :certificate(issue) and issue.expires == latest_day {
      not expires_later(events, issue.name, issue.issued)
    }
  }
}

// Whether the certificate has an issue that's dated after this day, and expires.
pub spec fn expires_later(events: [Event], name: Text, day: Day) -> Bool {
  any event in events {
    event is :certificate(issue)
      and issue.name == name
      and issue.issued > day
      and issue.expires < latest_day
  }
}

// Whether two records have the same courses and certificates.
pub spec fn has_same_papers(a: [Event], b: [Event]) -> Bool {
  (every event in a { event.is_shipboard() or b.has(event) })
    and every event in b { event.is_shipboard() or a.has(event) }
}

// Whether the seafarer spent any of the day in this way aboard a ship.
pub spec fn served(log: [Event], day: Day, duty: Duty) -> Bool {
  page = page_for(log, day)
  page.earlier.has(duty) or page.berth is some(berth) and page.duty_in(berth) == duty
}

// The ship that a name stands for. Names that differ only in the case of A to Z are one ship.
pub spec fn ship_named(name: Text) -> Text { name.lower_ascii() }

// A diary's page for one day.
pub spec data Page {
  berth: Berth? = none,        // The day's latest berth.
  joined: Day = earliest_day,  // The first day of that berth's voyage.
  earlier: List<Duty> = [],    // What they did that day, before they changed ships.
  ships_in_yard: List<Text> = [],
}

pub spec fn Page.duty_in(self, berth: Berth) -> Duty {
  is_in_yard = @ships_in_yard.has(ship_named(berth.ship))
  Duty { activity: if is_in_yard { :yard(berth) } else { :sea(berth) }, joined: @joined }
}

pub spec fn page_for(log: [Event], day: Day) -> Page {
  last = log.last() else return Page {}
  page_for(log[..log.size - 1], day).after(last, voyage_start(log), day)
}

// `joined` is the first day of the event's voyage.
pub spec fn Page.after(self, event: Event, joined: Day, day: Day) -> Page {
  if event.day() > day { return self }
  if event is :join(join) {
    earlier = if @berth is some(last) and ship_named(last.ship) != ship_named(join.ship) {
      @earlier + [@duty_in(last)]
    } else {
      @earlier
    }

    return Page { ..self, earlier, berth: berth_of(join), joined }
  }

  berth = @berth else return self
  match event {
    :promotion(promotion) => Page { ..self, berth: Berth { ..berth, rank: promotion.rank } }
    :waters(change) => Page { ..self, berth: Berth { ..berth, waters: change.waters } }
    :yard(stay) if day <= stay.to => Page {
      ..self,
      ships_in_yard: @ships_in_yard + [ship_named(berth.ship)],
    }
    :leave(leave) if leave.on < day => Page { ..self, berth: none }
    else => self
  }
}

// Whether these are shipboard events in order of date, and end with a leave.
pub spec fn is_log(log: [Event]) -> Bool {
  is_in_order(log) and is_ashore(log, log.size) and every event in log { event.is_shipboard() }
}

pub spec fn is_in_order(events: [Event]) -> Bool {
  every j in 0..events.size {
    every i in 0..j { events[i].day() <= events[j].day() }
  }
}

// Whether they join a ship only from ashore, everything else happens aboard, and no yard stay names
// the wrong ship.
pub spec fn is_consistent(log: [Event]) -> Bool {
  (every at, event in log { (event is :join(_)) == is_ashore(log, at) })
    and every at, event in log { names_right_ship(event, log[..at]) }
}

// Whether any ship that a yard stay names is the one that they're in after the earlier events.
pub spec fn names_right_ship(event: Event, earlier: [Event]) -> Bool {
  :yard(stay) = event else return true
  name = stay.ship else return true
  latest_berth(earlier) is some(berth) and ship_named(berth.ship) == ship_named(name)
}

// Whether they're ashore once this many of the log's events have happened.
pub spec fn is_ashore(log: [Event], count: Int) -> Bool {
  count == 0 or 0 < count <= log.size and log[count - 1] is :leave(_)
}

// Whether this position is outside every voyage. Leaving a ship, and rejoining her that day or the
// next, doesn't end one.
pub spec fn is_between_voyages(log: [Event], at: Int) -> Bool {
  claim if result { 0 <= at <= log.size }

  if at == 0 or at == log.size { return true }
  0 < at < log.size
    and log[at - 1] is :leave(leave)
    and log[at] is :join(join)
    and not (latest_berth(log[..at]) is some(berth)
      and ship_named(berth.ship) == ship_named(join.ship)
      and Int(join.on) - Int(leave.on) <= 1)
}

// The first day of the voyage that they're on after these events, or were last on if they've left.
pub spec fn voyage_start(log: [Event]) -> Day {
  last = log.last() else return earliest_day
  if is_between_voyages(log, log.size - 1) { last.day() } else { voyage_start(log[..log.size - 1]) }
}

// The berth that they have after these events, or last had if they've left it.
pub spec fn latest_berth(log: [Event]) -> Berth? {
  last = log.last() else return none
  if last is :join(join) { return berth_of(join) }
  berth = try latest_berth(log[..log.size - 1])
  match last {
    :promotion(promotion) => Berth { ..berth, rank: promotion.rank }
    :waters(change) => Berth { ..berth, waters: change.waters }
    else => berth
  }
}

pub spec fn berth_of(join: Join) -> Berth {
  Berth { ship: join.ship, gross_tonnage: join.gross_tonnage, waters: join.waters, rank: join.rank }
}
