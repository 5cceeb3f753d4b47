// Changing the capitals in a ship's name changes nothing.
part proofs/spellings

import ./careers { Activity, Berth, Career }
import ./contracts { fits_at, has_room }
import ./dates { Day, Period }
import ./diaries {
  Page, berth_of, has_day, has_same_papers, is_career_of, is_consistent, latest_berth,
  names_right_ship, page_for, ship_named, voyage_start,
}
import ./dossiers { Dossier }
import ./ledgers { has_service, total_worth }
import ./proofs/same_days {
  has_same_days, stretches_have_their_days, same_days_give_same_answer, same_days_give_same_total,
}
import ./records { Event, log_of }
import ./requirements { Certificate, Credit }
import ./standings { qualifies_for }

// Whether two logs are the same, apart from the capitals in their ships' names.
pub spec fn is_respelling(a: [Event], b: [Event]) -> Bool {
  a.size == b.size and every at in 0..a.size { is_same_event(a[at], b[at]) }
}

spec fn is_same_event(a: Event, b: Event) -> Bool {
  match a {
    :join(join) =>
      b is :join(other) and join.on == other.on and is_same_berth(berth_of(join), berth_of(other))
    :yard(stay) => b is :yard(other)
      and stay.from == other.from
      and stay.to == other.to
      and stay.ship.map(name => ship_named(name)) == other.ship.map(name => ship_named(name))
    else => a == b
  }
}

spec fn is_same_berth(a: Berth, b: Berth) -> Bool {
  ship_named(a.ship) == ship_named(b.ship) and Berth { ..a, ship: b.ship } == b
}

// A record is accepted, and has room for a contract, just if it would with other capitals.
pub proof fn capitals_change_no_refusal(a: [Event], b: [Event], contract: Period) {
  require is_respelling(a, b)
  claim is_consistent(a) == is_consistent(b)
  claim has_room(a, contract) == has_room(b, contract)

  prove every at in 0..a.size {
    names_right_ship(a[at], a[..at]) == names_right_ship(b[at], b[..at])
  } by {
    capitals_change_no_berth(a[..at], b[..at])
  }

  prove every at in 0..=a.size { fits_at(a, at, contract) == fits_at(b, at, contract) } by {
    capitals_change_no_berth(a[..at], b[..at])
  }
}

// Two dossiers that differ only in capitals have the same totals, and the same yes or no, on any
// day.
pub proof fn capitals_change_no_answer(
  a: Dossier,
  b: Dossier,
  credits: [Credit],
  start: Int,
  end: Int,
  certificate: Certificate,
  day: Day,
) {
  spec a_log = log_of(a.events, a.today)
  spec b_log = log_of(b.events, b.today)

  require is_respelling(a_log, b_log), has_same_papers(a.events, b.events)

  claim total_worth(credits, a.career, start, end) == total_worth(credits, b.career, start, end)
  claim qualifies_for(certificate, a.career, day) == qualifies_for(certificate, b.career, day)

  capitals_change_no_day(a.career, a.events, a_log, b.career, b.events, b_log)
  same_days_give_same_total(a.career, b.career, credits, start, end)
  same_days_give_same_answer(a.career, b.career, certificate, day)
}
