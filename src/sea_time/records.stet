// The agency's record of one seafarer, and how its events fold into a career.

pub module

part proofs/records

import json { Json }
import ./careers {
  Activity, Berth, Career, GrossTonnage, Holding, Stretch, expiry_for_life, is_held,
  is_held_for_life, is_same_ship, ship_key,
}
import ./dates { Day, Period, latest_day }
import ./diaries {
  Duty, has_day, has_same_papers, is_ashore, is_career_of, is_consistent, is_in_order, is_log,
  latest_berth, names_right_ship, page_for, served, ship_named, trained, voyage_start,
  was_certified, was_certified_for_life,
}

pub data Record { seafarer: Text, events: List<Event> }

pub type Event =
  | join(Join)
  | promotion(Promotion)
  | waters(NewWaters)
  | yard(YardStay)
  | leave(Leave)
  | training(Training)
  | certificate(Issue)

pub data Join { on: Day, ship: Text, gross_tonnage: GrossTonnage, waters: Text, rank: Text }
pub data Promotion { on: Day, rank: Text }
pub data NewWaters { on: Day, waters: Text }
pub data Leave { on: Day }

// It belongs to the ship that the seafarer is aboard on its first day. `ship` only checks that.
pub data YardStay { from: Day, to: Day, ship: Text? = none }
  where from <= to, "can't end before it starts"

pub data Training { course: Text, from: Day, to: Day }
  where from <= to, "can't end before it starts"

pub data Issue { name: Text, issued: Day, expires: Day = expiry_for_life }
  where issued <= expires, "can't expire before it's issued"

pub Record is Json
pub Event is Json { tag = :member("event") }

// Returns the event for a yard stay that names no ship.
pub fn Event.yard_stay(period: Period) -> Event {
  :yard(YardStay { from: period.from, to: period.to })
}

// Returns the day on which the event happens or starts.
pub fn Event.day(self) -> Day {
  match self {
    :join(join) => join.on
    :promotion(promotion) => promotion.on
    :waters(change) => change.on
    :yard(stay) => stay.from
    :leave(leave) => leave.on
    :training(training) => training.from
    :certificate(issue) => issue.issued
  }
}

// Whether this carries on the voyage that they've just left. Leaving a ship, and rejoining her that
// day or the next, only splits a voyage.
internal fn Join.resumes(self, ship: Str, left: Day) -> Bool {
  is_same_ship(@ship, ship) and Int(@on) <= Int(left) + 1
}

// An event that can't follow the ones before it. It usually means that one is missing, and any
// guess at that could credit time that was never served.
pub type RecordError =
  | still_aboard(day: Day, ship: Text)
  | not_aboard(day: Day)
  | other_ships_stay(day: Day, named: Text, aboard: Text)

pub RecordError is Shown {
  fn text(self) -> Text {
    match self {
      :still_aboard(day, ship) => "the seafarer joins a ship on {day} without having left {ship}"
      :not_aboard(day) => "an event on {day} needs a ship, but the seafarer isn't aboard one"
      :other_ships_stay(day, named, aboard) =>
        "a yard stay from {day} names {named}, but the seafarer is aboard {aboard} then"
    }
  }
}

// Whether it happens aboard a ship. Training and certificates don't depend on any other event.
pub fn Event.is_shipboard(self) -> Bool {
  claim result == (self is :join(_) | :promotion(_) | :waters(_) | :yard(_) | :leave(_))

  self is not :training(_) | :certificate(_)
}

// Returns the record's log, which is its shipboard events in order of date. A voyage that hasn't
// ended is given a leave on `today`, or on the day of its last event if that is later.
pub fn log_of(events: [Event], today: Day) -> List<Event> {
  spec listed = in_order_of_date(events.filter(event => event.is_shipboard()))

  claim is_log(result)
  claim if is_ashore(listed, listed.size) {
    result == listed
  } else {
    result == listed + [:leave(Leave { on: max(today, listed[listed.size - 1].day()) })]
  }

  var log = in_order_of_date(events.filter(event => event.is_shipboard()))
  if log.last() is some(last) and last is not :leave(_) {
    log.push(:leave(Leave { on: max(today, last.day()) }))
  }

  log
}

// Whether the record has a leave for each voyage, so that its log is the same on any day.
pub spec fn has_every_leave(events: [Event]) -> Bool {
  is_log(events.filter(event => event.is_shipboard()))
}

// A voyage that has no leave in the record, and the day on which it's taken to end.
pub data OpenVoyage { ship: Text, ends: Day }

// Whether one is found just if the record leaves the seafarer aboard, with that ship, and with the
// day of the leave that the log was given.
pub spec fn is_open_voyage(found: OpenVoyage?, events: [Event], log: [Event]) -> Bool {
  listed = in_order_of_date(events.filter(event => event.is_shipboard()))
  voyage = found else return is_ashore(listed, listed.size)
  not is_ashore(listed, listed.size)
    and log == listed + [:leave(Leave { on: voyage.ends })]
    and latest_berth(log) is some(berth)
    and berth.ship == voyage.ship
}

internal fn open_voyage(events: [Event], today: Day) -> OpenVoyage? {
  proved require is_consistent(log_of(events, today))
  claim is_open_voyage(result, events, log_of(events, today))

  // The log is longer than the record only if it was given a leave.
  log = log_of(events, today)
  added = try log.get(events.count(event => event.is_shipboard()))
  OpenVoyage { ship: last_ship(log), ends: added.day() }
}

fn last_ship(log: [Event]) -> Text {
  proved require log.first() is some(:join(_))
  claim latest_berth(log) is some(berth) and berth.ship == result

  var ship = ""
  for at, event in log {
    invariant at == 0 or latest_berth(log[..at]) is some(berth) and berth.ship == ship

    if event is :join(join) { ship = join.ship }
  }

  ship
}

// Returns a record's events, with this log in place of its shipboard ones.
internal fn with_log(events: [Event], take log: List<Event>) -> List<Event> {
  proved require is_log(log)
  claim result.filter(event => event.is_shipboard()) == log
  claim has_same_papers(result, events)

  var written = events.filter(event => not event.is_shipboard())
  written.append(log)
  written
}

// The events of one day stay in the order that they're listed.
fn in_order_of_date(take events: List<Event>) -> List<Event> {
  claim is_in_order(result) and keeps_ties(result, events, (a, b) => a.day() < b.day())
  claim if is_in_order(events) { result == events }

  events.sort_by(event => event.day())
  events
}

// Courses come before all voyages, so that splitting a voyage can't change which is listed first.
pub fn career_of(events: [Event], today: Day) -> Career fails RecordError {
  claim succeeds == is_consistent(log_of(events, today))
  claim if succeeds { is_career_of(result, events, log_of(events, today)) }

  var career = courses_and_certificates(events)
  career.stretches += stretches_aboard(log_of(events, today))
  career
}

fn courses_and_certificates(events: [Event]) -> Career {
  claim every day: Day {
    every duty: Duty {
      has_day(result.stretches, day, duty) == trained(events, day, duty)
    }
  }

  claim every day: Day {
    every name: Text {
      is_held(name, result, Int(day)) == was_certified(events, day, name)
        and is_held_for_life(name, result, day) == was_certified_for_life(events, day, name)
    }
  }

  in_order = in_order_of_date(events.filter(event => not event.is_shipboard()))
  prove has_same_papers(in_order, events)
  Career {
    stretches: in_order.filter_map(event => event.course()),
    holdings: in_order.filter_map(event => event.holding()),
  }
}

fn Event.course(self) -> Stretch? {
  :training(Training { course, from, to }) = self else return none
  Stretch { period: Period { from, to }, activity: :training(course), joined: from }
}

fn Event.holding(self) -> Holding? {
  :certificate(issue) = self else return none
  issue.holding()
}

internal fn Issue.holding(self) -> Holding {
  Holding { certificate: @name, period: Period { from: @issued, to: @expires } }
}

fn stretches_aboard(log: [Event]) -> List<Stretch> fails RecordError {
  proved require is_log(log)
  claim succeeds == is_consistent(log)
  claim if succeeds {
    every day: Day {
      every duty: Duty { has_day(result, day, duty) == served(log, day, duty) }
    }
  }

  var fold = Fold {}
  for at, event in log {
    invariant every i in 0..at { (log[i] is :join(_)) == is_ashore(log, i) }
    invariant every i in 0..at { names_right_ship(log[i], log[..i]) }
    invariant fold.has_read(log[..at])

    fold.apply(event, proof_only(log[..at]))
  }

  if fold.stint is some(stint) {
    fold.add_stretches(stint, Int(stint.left else panic("a log ends with a leave")))
  }

  fold.stretches
}

// The time in the latest berth, whose days aren't in the stretches yet. Its voyage began on
// `joined`.
data Stint { berth: Berth, joined: Day, since: Day, left: Day? = none }

type Fold {
  stretches: List<Stretch> = [],
  stint: Stint? = none,
  // A yard stay belongs to the ship, so leaving and rejoining her doesn't end it. The keys are
  // from `ship_key`.
  last_yard_days: Map<Text, Day> = Map(),
}

// `done` is the events that the fold has read so far.
fn Fold.apply(edit self, event: Event, done: ProofOnly<List<Event>>) fails RecordError {
  proved require @has_read(done)
  proved require event.is_shipboard()
  proved require if done.last() is some(latest) { latest.day() <= event.day() }
  claim succeeds
    == ((event is :join(_)) == is_ashore(done, done.size) and names_right_ship(event, done))
  claim if succeeds { @has_read(done + [event]) }

  match event {
    :join(join) => @join(join)
    :promotion(Promotion { on, rank }) => @change_berth(on, Berth { ..@aboard(on).berth, rank })
    :waters(NewWaters { on, waters }) => @change_berth(on, Berth { ..@aboard(on).berth, waters })
    :yard(stay) => {
      berth = @aboard(stay.from).berth
      if stay.ship is some(named) and not is_same_ship(named, berth.ship) {
        fail :other_ships_stay(stay.from, named, berth.ship)
      }

      @change_berth(stay.from, berth)
      edit last = @last_yard_days.get_or_insert(ship_key(berth.ship), stay.to)
      last = max(last, stay.to)
    }
    :leave(Leave { on }) => @stint = Stint { ..@aboard(on), left: on }
    :training(_) | :certificate(_) => {}
  }
}

fn Fold.aboard(self, day: Day) -> Stint fails RecordError {
  if @stint is some(stint) and stint.left is none { return stint }
  fail :not_aboard(day)
}

fn Fold.join(edit self, join: Join) fails RecordError {
  Join { on, ship, gross_tonnage, waters, rank } = join
  var joined = on
  if @stint is some(earlier) {
    left = earlier.left else fail :still_aboard(on, earlier.berth.ship)
    is_same_voyage = join.resumes(earlier.berth.ship, left)
    if is_same_voyage { joined = earlier.joined }

    // Leaving and rejoining a ship on one day is just a change of berth, which gives that day to
    // the new one. Otherwise splitting a voyage there could change what the day earns.
    @add_stretches(earlier, if is_same_voyage and left == on { Int(on) - 1 } else { Int(left) })
  }

  @stint = Stint { berth: Berth { ship, gross_tonnage, waters, rank }, joined, since: on }
}

fn Fold.change_berth(edit self, day: Day, take berth: Berth) fails RecordError {
  earlier = @aboard(day)
  @add_stretches(earlier, Int(day) - 1)
  @stint = Stint { berth, joined: earlier.joined, since: day }
}

// Adds a stint's days through `last`. A yard stay starts a new stint, so any days in the yard
// come first.
fn Fold.add_stretches(edit self, stint: Stint, last: Int) {
  claim every day: Day {
    every duty: Duty {
      has_day(@stretches, day, duty)
        == (has_day(old @stretches, day, duty)
          or stint.since <= day and Int(day) <= last and duty == @duty_on(day, stint))
    }
  }

  var first = Int(stint.since)
  if @last_yard_days.get(ship_key(stint.berth.ship)) is some(last_in_yard) {
    @add_if_any_days(first, min(last, Int(last_in_yard)), :yard(stint.berth), stint.joined)
    first = max(first, Int(last_in_yard) + 1)
  }

  @add_if_any_days(first, last, :sea(stint.berth), stint.joined)
}

fn Fold.add_if_any_days(edit self, first: Int, last: Int, take activity: Activity, joined: Day) {
  if first > last { return }
  @stretches.push(Stretch { period: Period { from: Day(first), to: Day(last) }, activity, joined })
}
