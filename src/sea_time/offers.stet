// What an offered contract would do for a certificate.

pub module

import ./amounts { Gain }
import ./careers { Career }
import ./contracts
import ./dates { Day, Period }
import ./lapses { are_lapses, lapses_in }
import ./requirements { Certificate }
import ./standings { Assessor, Standing, assess, is_standing, qualifies_for }

// Callers of the library may import these from here too, to make an offer or catch its refusal.
pub type Contract = contracts.Contract
pub type Clash = contracts.Clash

// Old service keeps dropping out during a contract, so it's judged on its last day.
pub type Verdict =
  | not_needed              // They'd qualify then without it.
  | closes_gap(from: Day)   // They'd qualify on each day from this one to its end.
  | qualifies_only(Period)  // They'd qualify for a while, last on these days, but not at its end.
  | falls_short

// `without` and `with_contract` are both as of the contract's last day.
pub data Outlook {
  verdict: Verdict,
  without: Standing,
  with_contract: Standing,
  // Each run of the contract's days on which the certificate has lapsed, in order of date. One that
  // lasts through the last day isn't here, since `with_contract` then says that it has expired.
  lapses: List<Period>,
}

// Returns what the contract adds to the route at this position. It can be less than nothing, since
// rejoining a ship on the day of leaving her gives that day to the contract's rank and waters.
pub fn Outlook.added(self, route: Size) -> Gain {
  total = @with_contract.routes[route].total.earned
  Gain { parts: total.parts - @without.routes[route].total.earned.parts }
}

// Whether the verdict, its dates, both standings and the lapses are the right ones.
pub spec fn is_outlook(
  outlook: Outlook,
  certificate: Certificate,
  career: Career,
  extended: Career,
  period: Period,
) -> Bool {
  qualifies_without = qualifies_for(certificate, career, period.to)
  is_standing(outlook.without, certificate, career, period.to)
    and is_standing(outlook.with_contract, certificate, extended, period.to)
    and are_lapses(outlook.lapses, certificate, extended, period)
    and (outlook.verdict is :not_needed) == qualifies_without
    and (outlook.verdict is :closes_gap(_))
      == (not qualifies_without and qualifies_for(certificate, extended, period.to))
    and match outlook.verdict {
      :not_needed => true
      :closes_gap(from) => is_last_run(from, period.to, certificate, extended, period)
      :qualifies_only(run) => is_last_run(run.from, run.to, certificate, extended, period)
      :falls_short => every day in period.from..=period.to {
        not qualifies_for(certificate, extended, day)
      }
    }
}

// Compares a career with `extended`, which adds a contract that runs for `period`.
pub fn outlook(
  certificate: Certificate,
  career: Career,
  extended: Career,
  period: Period,
) -> Outlook {
  claim is_outlook(result, certificate, career, extended, period)

  without = assess(certificate, career, period.to)
  verdict: Verdict = if without.qualifies() {
    :not_needed
  } else {
    match last_qualifying_run(certificate, extended, period) {
      some(run) if run.to == period.to => :closes_gap(run.from)
      some(run) => :qualifies_only(run)
      none => :falls_short
    }
  }

  with_contract = assess(certificate, extended, period.to)
  Outlook { verdict, without, with_contract, lapses: lapses_in(period, certificate, extended) }
}

// Within `period`, they qualify on each of `from..=to`, but not the day before or on any day after.
pub spec fn is_last_run(
  from: Day,
  to: Day,
  certificate: Certificate,
  career: Career,
  period: Period,
) -> Bool {
  period.from <= from <= to <= period.to and every day in period.from..=period.to {
    if Int(day) >= Int(from) - 1 {
      qualifies_for(certificate, career, day) == (from <= day <= to)
    }
  }
}

// Totals can fall as well as rise, so this tries each day and can't bisect.
fn last_qualifying_run(certificate: Certificate, career: Career, period: Period) -> Period? {
  claim match result {
    some(run) => is_last_run(run.from, run.to, certificate, career, period)
    none => every day in period.from..=period.to { not qualifies_for(certificate, career, day) }
  }

  assessor = Assessor(certificate, career)
  var run: Period? = none
  for day in period.from..=period.to {
    invariant match run {
      some(latest) => period.from < day
        and is_last_run(latest.from, latest.to, certificate, career, Period {
          ..period,
          to: day - 1,
        })
      none => every past in period.from..day { not qualifies_for(certificate, career, past) }
    }

    if not assessor.answer(day).qualifies { continue }
    from = if run is some(earlier) and earlier.to + 1 == day { earlier.from } else { day }
    run = Period { from, to: day }
  }

  run
}
