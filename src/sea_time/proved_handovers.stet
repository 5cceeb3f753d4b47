// What a seafarer can rely on of a handover, in terms of the joins in their record.
part proofs/handovers

import ./careers { Career }
import ./dates { Day, covers }
import ./diaries { is_between_voyages, is_consistent, is_log, page_for, voyage_start }
import ./dossiers { Dossier }
import ./ledgers { earns, has_service }
import ./proofs/logs { nothing_is_left_earlier }
import ./proofs/same_days { stretches_have_their_days }
import ./records { Event, log_of }
import ./requirements { Credit, is_accepted }

// Whether a voyage starts at this position of the log, and the day is one of its first `count`.
pub spec fn is_among_first_days(log: [Event], at: Int, count: Int, day: Day) -> Bool {
  0 <= at < log.size and is_between_voyages(log, at) and 0 <= Int(day) - Int(log[at].day()) < count
}

// A credit never pays for a day of its handover, unless an earlier voyage has that day too.
pub proof fn a_handover_earns_nothing(dossier: Dossier, at: Int, credit: Credit, day: Day) {
  spec log = log_of(dossier.events, dossier.today)

  require is_among_first_days(log, at, credit.handover_days, day)
  require at == 0 or log[at - 1].day() < day

  claim not earns(credit, dossier.career, Int(day))

  stretches_have_their_days(dossier.career)
  no_duty_is_older(log, at, log.size, day)
}

// On any other day, it pays just as it would with no handover.
pub proof fn a_handover_takes_no_other_day(dossier: Dossier, credit: Credit, day: Day) {
  spec log = log_of(dossier.events, dossier.today)

  require every at in 0..log.size { not is_among_first_days(log, at, credit.handover_days, day) }

  claim earns(credit, dossier.career, Int(day))
    == earns(Credit { ..credit, handover_days: 0 }, dossier.career, Int(day))

  stretches_have_their_days(dossier.career)
  no_duty_is_new(log, log.size, credit.handover_days, day)
}

// With no handover, a credit takes every day of the service that it accepts, whenever they joined.
pub proof fn no_handover_takes_nothing(career: Career, credit: Credit, day: Int) {
  require credit.handover_days == 0
  claim has_service(career, day, credit) == any stretch in career.stretches {
    covers(stretch.period, day) and is_accepted(stretch.activity, credit.service)
  }
}
