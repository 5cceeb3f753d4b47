// What a seafarer can rely on of a contract, a day at a time. Dossier.after is proved to write it
// into the log as these lemmas require.
import ./careers { Activity, Career }
import ./contracts { Contract, fits_at }
import ./dates { Day, Period, covers }
import ./diaries { Duty, is_consistent, is_log, page_for, served, ship_named, voyage_start }
import ./dossiers { Dossier }
import ./offers { Outlook, is_outlook }
import ./proofs/logs {
  later_events_change_no_page, nothing_is_left_earlier, yard_stays_change_only_the_yard,
}
import ./proofs/same_days { same_days_give_same_answer, same_record_gives_same_days }
import ./records { Event, has_every_leave }
import ./requirements { Certificate }
import ./standings { Standing, is_standing }

// On any day on which a verdict says that they'd qualify, `status` says so too, for the record
// that has the contract. That's the dossier `served`, which Dossier.after gives.
pub proof fn status_bears_out_a_verdict(
  outlook: Outlook,
  certificate: Certificate,
  before: Career,
  served: Dossier,
  contract: Period,
  later: Dossier,
  standing: Standing,
) {
  require has_every_leave(served.events)
  require is_outlook(outlook, certificate, before, served.career, contract)
  require later.events == served.events,
    is_standing(standing, certificate, later.career, later.today)

  claim match outlook.verdict {
    :closes_gap(from) => if from <= later.today <= contract.to { standing.qualifies() }
    :qualifies_only(run) => if run.has(later.today) { standing.qualifies() }
    :not_needed | :falls_short => true
  }

  same_record_gives_same_days(served, later)
  same_days_give_same_answer(served.career, later.career, certificate, later.today)
}

// Nobody is told that they can serve a contract while they're aboard another voyage.
pub proof fn no_contract_overlaps_a_voyage(log: [Event], at: Int, contract: Period, day: Day) {
  require is_log(log),
    is_consistent(log),
    fits_at(log, at, contract),
    contract.from < day < contract.to
  claim every duty: Duty { not served(log, day, duty) }

  later_events_change_no_page(log[..at], log[at..], day)
  nothing_is_left_earlier(log[..at], day)
}

// Signing a contract takes nothing from the days before it.
pub proof fn a_contract_leaves_earlier_days_alone(
  log: [Event],
  at: Int,
  contract: Contract,
  events: [Event],
  day: Day,
) {
  require is_log(log),
    is_consistent(log),
    fits_at(log, at, contract.period),
    contract.is_served_by(events)
  require day < contract.period.from
  claim every duty: Duty {
    served(log[..at] + events + log[at..], day, duty) == served(log, day, duty)
  }

  later_events_change_no_page(log[..at], log[at..], day)
  later_events_change_no_page(log[..at], events + log[at..], day)
}

// A contract's inner days are spent in its berth and nowhere else. They're at sea, unless the
// contract or the record has that ship in the yard.
pub proof fn a_contract_gives_its_own_days(
  log: [Event],
  at: Int,
  contract: Contract,
  events: [Event],
  day: Day,
) {
  spec is_in_yard = page_for(log, day).ships_in_yard.has(ship_named(contract.ship))
    or any stay in contract.yard_stays { covers(stay, Int(day)) }

  require is_log(log),
    is_consistent(log),
    fits_at(log, at, contract.period),
    contract.is_served_by(events)
  require contract.period.from < day < contract.period.to

  claim every duty: Duty {
    served(log[..at] + events + log[at..], day, duty)
      == (duty.joined == voyage_start(log[..at] + [events[0]])
        and duty.activity
          == if is_in_yard {
            Activity.yard(contract.berth())
          } else {
            Activity.sea(contract.berth())
          })
  }

  (joined, stays, rest) =
    (log[..at] + [events[0]], events[1..events.size - 1], [events[events.size - 1]] + log[at..])
  later_events_change_no_page(log[..at], log[at..], day)
  nothing_is_left_earlier(log[..at], day)
  yard_stays_change_only_the_yard(joined, stays, contract.ship, day)
  later_events_change_no_page(joined + stays, rest, day)
}
