// The runs of days on which a certificate had been issued, but wasn't valid.

pub module

import ./careers { Career, is_held }
import ./dates { Day, Period }
import ./requirements { Certificate }
import ./standings { tenure, was_issued }

spec fn is_lapsed(certificate: Certificate, career: Career, day: Day) -> Bool {
  was_issued(certificate, career, day) and not is_held(certificate.name, career, Int(day))
}

// Whether it's a whole run of lapsed days within `period`, and the next day is a valid one in it.
pub spec fn is_lapse(
  run: Period,
  certificate: Certificate,
  career: Career,
  period: Period,
) -> Bool {
  period.from <= run.from
    and run.to < period.to
    and (run.from == period.from or not is_lapsed(certificate, career, run.from - 1))
    and (every day: Day {
      if run.has(day) { is_lapsed(certificate, career, day) }
    })
    and is_held(certificate.name, career, Int(run.to) + 1)
}

// Whether these are all such runs and no others, in order of date.
pub spec fn are_lapses(
  runs: [Period],
  certificate: Certificate,
  career: Career,
  period: Period,
) -> Bool {
  (every run: Period { runs.has(run) == is_lapse(run, certificate, career, period) })
    and every at in 1..runs.size { runs[at - 1].to < runs[at].to }
}

// Returns the lapses that end before the period does, without any days before it starts. Only an
// issue can end one, so this looks at the eve of each.
pub fn lapses_in(period: Period, certificate: Certificate, career: Career) -> List<Period> {
  claim are_lapses(result, certificate, career, period)

  eves = eves_of_issues(period, certificate, career)
  var runs = List<Period>()
  for at, eve in eves {
    invariant every run in runs { is_lapse(run, certificate, career, period) }
    invariant every run: Period {
      if is_lapse(run, certificate, career, period) and eves[..at].has(run.to) { runs.has(run) }
    }

    invariant runs.size == 0 or at > 0 and runs[runs.size - 1].to <= eves[at - 1]

    if lapse_through(eve, period, certificate, career) is some(run) { runs.push(run) }
  }

  prove every run: Period {
    if is_lapse(run, certificate, career, period) { eves.has(run.to) }
  }

  runs
}

// Whether the certificate is issued on the next day, and both days are in the period.
spec fn is_eve(day: Day, period: Period, certificate: Certificate, career: Career) -> Bool {
  period.from <= day < period.to and any holding in career.holdings {
    holding.certificate == certificate.name and Int(holding.period.from) == Int(day) + 1
  }
}

fn eves_of_issues(period: Period, certificate: Certificate, career: Career) -> List<Day> {
  claim every day: Day { result.has(day) == is_eve(day, period, certificate, career) }
  claim every at in 1..result.size { result[at - 1] < result[at] }

  var eves = List<Day>()
  for holding in career.holdings {
    issued = holding.period.from
    if holding.certificate == certificate.name and period.from < issued <= period.to {
      eves.push(issued - 1)
    }
  }

  eves.sort()
  eves.dedup()
  eves
}

// Returns the lapse that ends on the eve of an issue, if there is one.
fn lapse_through(eve: Day, period: Period, certificate: Certificate, career: Career) -> Period? {
  proved require is_eve(eve, period, certificate, career)
  claim if result is some(run) { run.to == eve and is_lapse(run, certificate, career, period) }
  claim every run: Period {
    if run.to == eve and is_lapse(run, certificate, career, period) { result == run }
  }

  :expired(expiry) = tenure(certificate, career, eve) else return none
  Period { from: max(expiry + 1, period.from), to: eve }
}
