// A contract, and how it's written into a record as served.

pub module

part proofs/contracts

import json { Json }
import ./careers { Berth, GrossTonnage }
import ./dates { Day, Period }
import ./diaries {
  berth_of, has_same_papers, is_between_voyages, is_consistent, is_in_order, is_log, latest_berth,
  names_right_ship,
}
import ./proofs/logs { same_sequel_gives_same_berth }
import ./records { Event, Join, Leave, YardStay, has_every_leave, log_of }

pub data Contract {
  ship: Text,
  gross_tonnage: GrossTonnage,
  waters: Text,
  rank: Text,
  period: Period,
  yard_stays: List<Period> = [],
}
  where yard_stays.all(stay => period.has(stay.from)),
    "a yard stay has to start during the contract"

pub Contract is Json

pub spec fn Contract.berth(self) -> Berth {
  Berth { ship: @ship, gross_tonnage: @gross_tonnage, waters: @waters, rank: @rank }
}

// Whether the events are the contract's join, its yard stays in order, and its leave.
pub spec fn Contract.is_served_by(self, events: [Event]) -> Bool {
  events.size >= 2
    and is_in_order(events)
    and events[0] is :join(join)
    and join.on == @period.from
    and berth_of(join) == @berth()
    and events[events.size - 1] is :leave(leave)
    and leave.on == @period.to
    and (every at in 1..events.size - 1 {
      events[at] is :yard(stay)
        and stay.ship is none
        and @yard_stays.has(Period { from: stay.from, to: stay.to })
    })
    and every stay in @yard_stays { events.has(:yard(YardStay { from: stay.from, to: stay.to })) }
}

// Returns what serving the contract would add to a record, in order of date.
pub fn Contract.events(self) -> List<Event> {
  claim @is_served_by(result)

  Contract { ship, gross_tonnage, waters, rank, period, yard_stays } = self
  var events: List<Event> = [:join(Join { on: period.from, ship, gross_tonnage, waters, rank })]
  events += yard_stays.sorted_by(stay => stay.from).map(stay => Event.yard_stay(stay))
  events.push(:leave(Leave { on: period.to }))
  events
}

// Nobody can serve both a contract and a voyage that overlaps it, so counting both would mislead.
// The period is that of the whole voyage.
pub type Clash { pub ship: Text, pub period: Period }

pub Clash is Shown {
  fn text(self) -> Text { "the contract overlaps service aboard {@ship}, {@period}" }
}

// Whether the period falls between two of the log's voyages, or before or after all of them.
pub spec fn has_room(log: [Event], period: Period) -> Bool {
  any at in 0..=log.size { fits_at(log, at, period) }
}

pub spec fn fits_at(log: [Event], at: Int, period: Period) -> Bool {
  is_between_voyages(log, at)
    and (at == 0 or log[at - 1].day() <= period.from)
    and (at == log.size or period.to <= log[at].day())
}

// Whether `extended` is the log with the contract's events, in a place where there's room for them.
pub spec fn is_written_in(
  contract_events: [Event],
  period: Period,
  log: [Event],
  extended: [Event],
) -> Bool {
  any at in 0..=log.size {
    fits_at(log, at, period) and extended == log[..at] + contract_events + log[at..]
  }
}

// Whether `extended` is the log with each of the contracts written in, one after another.
pub spec fn are_written_in(contracts: [Contract], log: [Event], extended: [Event]) -> Bool {
  last = contracts.last() else return extended == log
  any before: List<Event> {
    are_written_in(contracts[..contracts.size - 1], log, before) and any events: List<Event> {
      last.is_served_by(events) and is_written_in(events, last.period, before, extended)
    }
  }
}

// Returns a record's events with the contract written in as served. It may share its first or last
// day with another voyage, and one that hasn't ended is taken to end as `log_of` says.
pub fn Contract.add_to(self, events: [Event], today: Day) -> List<Event> fails Clash {
  spec before = log_of(events, today)

  proved require is_consistent(before)
  claim succeeds == has_room(before, @period)
  claim if succeeds {
    is_written_in(@events(), @period, before, log_of(result, @period.to))
  }

  claim if succeeds { is_consistent(log_of(result, @period.to)) }
  claim if succeeds { has_same_papers(result, events) and has_every_leave(result) }

  log = log_of(events, today)
  at = place_for(@period, log)
  extended = log[..at] + @events() + log[at..]
  prove is_log(extended)
  proof stays_keep_their_ships(log, at, @events(), extended)
  records.with_log(events, extended)
}

// A contract goes just before the first voyage that lasts beyond its first day.
fn place_for(period: Period, log: [Event]) -> Size fails Clash {
  proved require is_log(log) and is_consistent(log)
  claim succeeds == has_room(log, period)
  claim if succeeds { fits_at(log, result, period) }

  var start = 0, ship = ""
  for at, event in log {
    invariant at == 0 or latest_berth(log[..at]) is some(berth) and berth.ship == ship
    invariant 0 <= start <= at and is_between_voyages(log, start)
    invariant start == 0 or log[start - 1].day() <= period.from
    invariant every i in start + 1..=at { not is_between_voyages(log, i) }

    if event is :join(join) { ship = join.ship }
    if not ends_voyage(event, ship, log.get(at + 1)) { continue }
    if event.day() > period.from {
      if log[start].day() >= period.to { break }
      fail Clash { ship, period: Period { from: log[start].day(), to: event.day() } }
    }

    start = at + 1
  }

  start
}

fn ends_voyage(event: Event, ship: Str, next: Event?) -> Bool {
  :leave(leave) = event else return false
  some(:join(join)) = next else return true
  not join.resumes(ship, leave.on)
}
