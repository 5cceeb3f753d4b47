// The agency's record of one seafarer, and how its events fold into a career.

pub module

import json { Json }
import ./careers { Activity, Berth, Career, GrossTonnage, Holding, Stretch }
import ./dates { Day, Period, latest_day }

pub data Record { seafarer: Text, events: List<Event> }

pub type Event =
  | join(Join)
  | promotion(Promotion)
  | waters(NewWaters)
  | yard(Period)
  | leave(Leave)
  | training(Training)
  | certificate(Issue)

pub data Join { on: Day, ship: Text, gross_tonnage: GrossTonnage, waters: Text, rank: Text }
pub data Promotion { on: Day, rank: Text }
pub data NewWaters { on: Day, waters: Text }
pub data Leave { on: Day }

pub data Training { course: Text, from: Day, to: Day }
  where from <= to, "can't end before it starts"

pub data Issue { name: Text, issued: Day, expires: Day = latest_day }
  where issued <= expires, "can't expire before it's issued"

pub Record is Json
pub Event is Json { tag = :member("event") }

// Returns the day on which the event happens or starts.
pub fn Event.day(self) -> Day {
  match self {
    :join(join) => join.on
    :promotion(promotion) => promotion.on
    :waters(change) => change.on
    :yard(stay) => stay.from
    :leave(leave) => leave.on
    :training(training) => training.from
    :certificate(issue) => issue.issued
  }
}

// An event that can't follow the ones before it. It usually means that one is missing, and any
// guess at that could credit time that was never served.
pub type RecordError = still_aboard(day: Day, ship: Text) | not_aboard(day: Day)

pub RecordError is Shown {
  fn text(self) -> Text {
    match self {
      :still_aboard(day, ship) => "the seafarer joins a ship on {day} without having left {ship}"
      :not_aboard(day) => "an event on {day} needs a ship, but the seafarer isn't aboard one"
    }
  }
}

// Whether it happens aboard a ship. Training and certificates don't depend on any other event.
pub fn Event.is_shipboard(self) -> Bool { self is not :training(_) | :certificate(_) }

// Returns the record's log, which is its shipboard events in order of date. Those of one day stay
// in the order that they're listed. A voyage that hasn't ended is given a leave on `today`, or on
// the day of its last event if that is later.
pub fn log_of(events: [Event], today: Day) -> List<Event> {
  var log = events.filter(event => event.is_shipboard()).sorted_by(event => event.day())
  if log.last() is some(last) and last is not :leave(_) {
    log.push(:leave(Leave { on: max(today, last.day()) }))
  }

  log
}

// Courses come before all voyages, so that splitting a voyage can't change which is listed first.
pub fn career_of(events: [Event], today: Day) -> Career fails RecordError {
  var career = Career {}
  for event in events.sorted_by(event => event.day()) {
    if event is :training(Training { course, from, to }) {
      career.stretches.push(Stretch { period: Period { from, to }, activity: :training(course) })
    } else if event is :certificate(Issue { name, issued, expires }) {
      career.holdings.push(Holding {
        certificate: name,
        period: Period { from: issued, to: expires },
      })
    }
  }

  career.stretches += stretches_aboard(log_of(events, today))
  career
}

fn stretches_aboard(log: [Event]) -> List<Stretch> fails RecordError {
  var fold = Fold {}
  for event in log { fold.apply(event) }
  if fold.posting is some(posting) {
    fold.add_stretches(posting, Int(posting.left else panic("a log ends with a leave")))
  }

  fold.stretches
}

// The latest berth, whose days aren't in the stretches yet.
data Posting { berth: Berth, since: Day, left: Day? = none }

type Fold {
  stretches: List<Stretch> = [],
  posting: Posting? = none,
  // A yard stay belongs to the ship, so leaving and rejoining her doesn't end it.
  last_yard_days: Map<Text, Day> = Map(),
}

fn Fold.apply(edit self, event: Event) fails RecordError {
  match event {
    :join(join) => @join(join)
    :promotion(Promotion { on, rank }) => @change_berth(on, Berth { ..@aboard(on).berth, rank })
    :waters(NewWaters { on, waters }) => @change_berth(on, Berth { ..@aboard(on).berth, waters })
    :yard(stay) => {
      berth = @aboard(stay.from).berth
      @change_berth(stay.from, berth)
      edit last = @last_yard_days.get_or_insert(berth.ship, stay.to)
      last = max(last, stay.to)
    }
    :leave(Leave { on }) => @posting = Posting { ..@aboard(on), left: on }
    :training(_) | :certificate(_) => {}
  }
}

fn Fold.aboard(self, day: Day) -> Posting fails RecordError {
  if @posting is some(posting) and posting.left is none { return posting }
  fail :not_aboard(day)
}

fn Fold.join(edit self, join: Join) fails RecordError {
  Join { on, ship, gross_tonnage, waters, rank } = join
  if @posting is some(earlier) {
    left = earlier.left else fail :still_aboard(on, earlier.berth.ship)

    // Leaving and rejoining a ship on one day is just a change of berth, which gives that day to
    // the new one. Otherwise splitting a voyage there could change what the day earns.
    is_same_voyage = left == on and earlier.berth.ship == ship
    @add_stretches(earlier, if is_same_voyage { Int(on) - 1 } else { Int(left) })
  }

  @posting = Posting { berth: Berth { ship, gross_tonnage, waters, rank }, since: on }
}

fn Fold.change_berth(edit self, day: Day, take berth: Berth) {
  if @posting is some(earlier) { @add_stretches(earlier, Int(day) - 1) }
  @posting = Posting { berth, since: day }
}

// Adds a posting's days through `last`. A yard stay starts a new posting, so any days in the yard
// come first.
fn Fold.add_stretches(edit self, posting: Posting, last: Int) {
  var first = Int(posting.since)
  if @last_yard_days.get(posting.berth.ship) is some(last_in_yard) {
    @add_if_any_days(first, min(last, Int(last_in_yard)), :yard(posting.berth))
    first = max(first, Int(last_in_yard) + 1)
  }

  @add_if_any_days(first, last, :sea(posting.berth))
}

fn Fold.add_if_any_days(edit self, first: Int, last: Int, take activity: Activity) {
  if first > last { return }
  @stretches.push(Stretch { period: Period { from: Day(first), to: Day(last) }, activity })
}
