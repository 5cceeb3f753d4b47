// What an offered contract would do for a certificate.

pub module

part proofs/offers

import json { Json }
import ./amounts { Gain }
import ./careers { Berth, Career, GrossTonnage }
import ./dates { Day, Period }
import ./diaries {
  berth_of, has_same_papers, is_between_voyages, is_consistent, is_in_order, is_log, latest_berth,
  names_right_ship,
}
import ./lapses { are_lapses, lapses_in }
import ./records { Event, Join, Leave, YardStay, has_every_leave, log_of }
import ./requirements { Certificate }
import ./standings { Assessor, Standing, assess, is_standing, qualifies_for }

pub data Contract {
  ship: Text,
  gross_tonnage: GrossTonnage,
  waters: Text,
  rank: Text,
  period: Period,
  yard_stays: List<Period> = [],
}
  where yard_stays.all(stay => period.has(stay.from)),
    "a yard stay has to start during the contract"

pub Contract is Json

pub spec fn Contract.berth(self) -> Berth {
  Berth { ship: @ship, gross_tonnage: @gross_tonnage, waters: @waters, rank: @rank }
}

// Whether the events are the contract's join, its yard stays in order, and its leave.
pub spec fn Contract.is_served_by(self, events: [Event]) -> Bool {
  events.size >= 2
    and is_in_order(events)
    and events[0] is :join(join)
    and join.on == @period.from
    and berth_of(join) == @berth()
    and events[events.size - 1] is :leave(leave)
    and leave.on == @period.to
    and (every at in 1..events.size - 1 {
      events[at] is :yard(stay)
        and stay.ship is none
        and @yard_stays.has(Period { from: stay.from, to: stay.to })
    })
    and every stay in @yard_stays { events.has(:yard(YardStay { from: stay.from, to: stay.to })) }
}

// Returns what serving the contract would add to a record, in order of date.
pub fn Contract.events(self) -> List<Event> {
  claim @is_served_by(result)

  Contract { ship, gross_tonnage, waters, rank, period, yard_stays } = self
  var events: List<Event> = [:join(Join { on: period.from, ship, gross_tonnage, waters, rank })]
  events += yard_stays.sorted_by(stay => stay.from).map(stay => Event.yard_stay(stay))
  events.push(:leave(Leave { on: period.to }))
  events
}

// Nobody can serve both a contract and a voyage that overlaps it, so counting both would mislead.
// The period is that of the whole voyage.
pub type Clash { pub ship: Text, pub period: Period }

pub Clash is Shown {
  fn text(self) -> Text { "the contract overlaps service aboard {@ship}, {@period}" }
}

// Whether the period falls between two of the log's voyages, or before or after all of them.
pub spec fn has_room(log: [Event], period: Period) -> Bool {
  any at in 0..=log.size { fits_at(log, at, period) }
}

pub spec fn fits_at(log: [Event], at: Int, period: Period) -> Bool {
  is_between_voyages(log, at)
    and (at == 0 or log[at - 1].day() <= period.from)
    and (at == log.size or period.to <= log[at].day())
}

// Whether `extended` is the log with the contract's events, in a place where there's room for them.
pub spec fn is_written_in(
  contract_events: [Event],
  period: Period,
  log: [Event],
  extended: [Event],
) -> Bool {
  any at in 0..=log.size {
    fits_at(log, at, period) and extended == log[..at] + contract_events + log[at..]
  }
}

// Whether `extended` is the log with each of the contracts written in, one after another.
pub spec fn are_written_in(contracts: [Contract], log: [Event], extended: [Event]) -> Bool {
  last = contracts.last() else return extended == log
  any before: List<Event> {
    are_written_in(contracts[..contracts.size - 1], log, before) and any events: List<Event> {
      last.is_served_by(events) and is_written_in(events, last.period, before, extended)
    }
  }
}

// Returns a record's events with the contract written in as served. It may share its first or last
// day with another voyage, and one that hasn't ended is taken to end as `log_of` says.
pub fn Contract.add_to(self, events: [Event], today: Day) -> List<Event> fails Clash {
  spec before = log_of(events, today)

  proved require is_consistent(before)
  claim succeeds == has_room(before, @period)
  claim if succeeds {
    is_written_in(@events(), @period, before, log_of(result, @period.to))
  }

  claim if succeeds { is_consistent(log_of(result, @period.to)) }
  claim if succeeds { has_same_papers(result, events) and has_every_leave(result) }

  log = log_of(events, today)
  at = place_for(@period, log)
  extended = log[..at] + @events() + log[at..]
  prove is_log(extended)
  proof stays_keep_their_ships(log, at, @events(), extended)
  records.with_log(events, extended)
}

// A contract goes just before the first voyage that lasts beyond its first day.
fn place_for(period: Period, log: [Event]) -> Size fails Clash {
  proved require is_log(log) and is_consistent(log)
  claim succeeds == has_room(log, period)
  claim if succeeds { fits_at(log, result, period) }

  var start = 0, ship = ""
  for at, event in log {
    invariant at == 0 or latest_berth(log[..at]) is some(berth) and berth.ship == ship
    invariant 0 <= start <= at and is_between_voyages(log, start)
    invariant start == 0 or log[start - 1].day() <= period.from
    invariant every i in start + 1..=at { not is_between_voyages(log, i) }

    if event is :join(join) { ship = join.ship }
    if not ends_voyage(event, ship, log.get(at + 1)) { continue }
    if event.day() > period.from {
      if log[start].day() >= period.to { break }
      fail Clash { ship, period: Period { from: log[start].day(), to: event.day() } }
    }

    start = at + 1
  }

  start
}

fn ends_voyage(event: Event, ship: Str, next: Event?) -> Bool {
  :leave(leave) = event else return false
  some(:join(join)) = next else return true
  not join.resumes(ship, leave.on)
}

// Old service keeps dropping out during a contract, so it's judged on its last day.
pub type Verdict =
  | not_needed              // They'd qualify then without it.
  | closes_gap(from: Day)   // They'd qualify on each day from this one to its end.
  | qualifies_only(Period)  // They'd qualify for a while, last on these days, but not at its end.
  | falls_short

// `without` and `with_contract` are both as of the contract's last day.
pub data Outlook {
  verdict: Verdict,
  without: Standing,
  with_contract: Standing,
  // Each run of the contract's days on which the certificate has lapsed, in order of date. One that
  // lasts through the last day isn't here, since `with_contract` then says that it has expired.
  lapses: List<Period>,
}

// Returns what the contract adds to the route at this position. It can be less than nothing, since
// rejoining a ship on the day of leaving her gives that day to the contract's rank and waters.
pub fn Outlook.added(self, route: Size) -> Gain {
  total = @with_contract.routes[route].total.earned
  Gain { parts: total.parts - @without.routes[route].total.earned.parts }
}

// Whether the verdict, its dates, both standings and the lapses are the right ones.
pub spec fn is_outlook(
  outlook: Outlook,
  certificate: Certificate,
  career: Career,
  extended: Career,
  period: Period,
) -> Bool {
  qualifies_without = qualifies_for(certificate, career, period.to)
  is_standing(outlook.without, certificate, career, period.to)
    and is_standing(outlook.with_contract, certificate, extended, period.to)
    and are_lapses(outlook.lapses, certificate, extended, period)
    and (outlook.verdict is :not_needed) == qualifies_without
    and (outlook.verdict is :closes_gap(_))
      == (not qualifies_without and qualifies_for(certificate, extended, period.to))
    and match outlook.verdict {
      :not_needed => true
      :closes_gap(from) => is_last_run(from, period.to, certificate, extended, period)
      :qualifies_only(run) => is_last_run(run.from, run.to, certificate, extended, period)
      :falls_short => every day in period.from..=period.to {
        not qualifies_for(certificate, extended, day)
      }
    }
}

// Compares a career with `extended`, which adds a contract that runs for `period`.
pub fn outlook(
  certificate: Certificate,
  career: Career,
  extended: Career,
  period: Period,
) -> Outlook {
  claim is_outlook(result, certificate, career, extended, period)

  without = assess(certificate, career, period.to)
  verdict: Verdict = if without.qualifies() {
    :not_needed
  } else {
    match last_qualifying_run(certificate, extended, period) {
      some(run) if run.to == period.to => :closes_gap(run.from)
      some(run) => :qualifies_only(run)
      none => :falls_short
    }
  }

  with_contract = assess(certificate, extended, period.to)
  Outlook { verdict, without, with_contract, lapses: lapses_in(period, certificate, extended) }
}

// Within `period`, they qualify on each of `from..=to`, but not the day before or on any day after.
pub spec fn is_last_run(
  from: Day,
  to: Day,
  certificate: Certificate,
  career: Career,
  period: Period,
) -> Bool {
  period.from <= from <= to <= period.to and every day in period.from..=period.to {
    if Int(day) >= Int(from) - 1 {
      qualifies_for(certificate, career, day) == (from <= day <= to)
    }
  }
}

// Totals can fall as well as rise, so this tries each day and can't bisect.
fn last_qualifying_run(certificate: Certificate, career: Career, period: Period) -> Period? {
  claim match result {
    some(run) => is_last_run(run.from, run.to, certificate, career, period)
    none => every day in period.from..=period.to { not qualifies_for(certificate, career, day) }
  }

  assessor = Assessor(certificate, career)
  var run: Period? = none
  for day in period.from..=period.to {
    invariant match run {
      some(latest) => period.from < day
        and is_last_run(latest.from, latest.to, certificate, career, Period {
          ..period,
          to: day - 1,
        })
      none => every past in period.from..day { not qualifies_for(certificate, career, past) }
    }

    if not assessor.answer(day).qualifies { continue }
    from = if run is some(earlier) and earlier.to + 1 == day { earlier.from } else { day }
    run = Period { from, to: day }
  }

  run
}
