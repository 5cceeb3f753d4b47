// What a seafarer can rely on of a yard stay that names its ship.
part proofs/yards

import ./careers { Stretch }
import ./dates { Day, covers }
import ./diaries { is_consistent, is_log, latest_berth, page_for, ship_named }
import ./dossiers { Dossier }
import ./proofs/same_days { stretches_have_their_days }
import ./records { Event, log_of }

// Whether one of the events is a yard stay that has this day, and names this ship or none.
pub spec fn may_be_in_yard(ship: Text, events: [Event], day: Day) -> Bool {
  any event in events {
    event is :yard(stay)
      and stay.from <= day <= stay.to
      and (stay.ship is none or stay.ship is some(name) and ship_named(name) == ship)
  }
}

// No day is counted as spent in the yard on account of a stay that names another ship.
pub proof fn a_stay_is_never_another_ships(dossier: Dossier, stretch: Stretch, day: Day) {
  spec log = log_of(dossier.events, dossier.today)

  require dossier.career.stretches.has(stretch), covers(stretch.period, Int(day))

  claim if stretch.activity is :yard(berth) { may_be_in_yard(ship_named(berth.ship), log, day) }

  stretches_have_their_days(dossier.career)
  each_ship_in_yard_has_a_stay(log, log.size, day)
}
