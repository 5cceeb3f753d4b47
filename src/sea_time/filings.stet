// When a plan's applications are made, and what's issued for them.

pub module

part proofs/filings

import ./careers { Career, Holding, expiry_for_life }
import ./dates { Day, Period, is_within_months, latest_day, months_starting }
import ./names { NameError, position_of }
import ./plans { Application, PlanError }
import ./proofs/later_issues { is_same_through, later_issues_change_no_answer }
import ./records { Event, Issue }
import ./requirements { Certificate }
import ./standings { Assessor, qualifies_for }

// An application as it's made.
pub data Filing { applied: Day, issue: Issue }

// Whether the issue has the application's certificate, its wait and its months.
pub spec fn has_right_issue(filing: Filing, application: Application) -> Bool {
  Issue { name, issued, expires } = filing.issue
  name == application.certificate
    and Int(issued) == Int(filing.applied) + application.wait_days
    and match application.valid_months {
      some(months) => every day: Day {
        if day >= issued { (day <= expires) == is_within_months(issued, day, months) }
      }
      none => expires == latest_day
    }
}

pub fn Filing.new(application: Application, applied: Day) -> Filing fails PlanError {
  claim if succeeds {
    result.applied == applied and has_right_issue(result, application)
  }

  name = application.certificate
  issued = applied.plus_days(application.wait_days) else fail :issued_too_late(name)
  expires = match application.valid_months {
    some(months) => months_starting(issued, months)?.to else fail :expires_too_late(name)
    none => expiry_for_life
  }

  Filing { applied, issue: Issue { name, issued, expires } }
}

// Whether `planned` has the filings' issues, and is otherwise just `career`.
pub spec fn is_with_issues(planned: Career, career: Career, filings: [Filing?]) -> Bool {
  planned.stretches == career.stretches and every holding: Holding {
    planned.holdings.has(holding)
      == (career.holdings.has(holding)
        or any filing in filings { filing is some(made) and made.issue.holding() == holding })
  }
}

// Whether the courses and certificates in `events` are those in `own`, and the filings' issues.
pub spec fn has_papers_of(events: [Event], own: [Event], filed: [Filing?]) -> Bool {
  every event: Event {
    if not event.is_shipboard() {
      events.has(event)
        == (own.has(event)
          or any filing in filed { filing is some(made) and event == :certificate(made.issue) })
    }
  }
}

// Returns the career with the issues of those applications that are made.
pub fn with_issues(career: Career, filings: [Filing?]) -> Career {
  claim is_with_issues(result, career, filings)

  issued = filings.filter_map(filing => filing.map(made => made.issue.holding()))
  Career { ..career, holdings: career.holdings + issued }
}

spec fn can_apply(
  application: Application,
  certificates: [Certificate],
  career: Career,
  day: Day,
) -> Bool {
  not (application.not_before is some(earliest) and day < earliest)
    and certificates.find_where(listed => listed.name == application.certificate) is some(at)
    and qualifies_for(certificates[at], career, day)
}

// Whether it's made on the first day in `from..end` on which it can be, or there's no such day.
pub spec fn is_first_chance(
  filing: Filing?,
  application: Application,
  certificates: [Certificate],
  career: Career,
  from: Day,
  end: Int,
) -> Bool {
  first = filing.map(made => Int(made.applied)) else end
  (every day: Day {
    if from <= day and Int(day) < first { not can_apply(application, certificates, career, day) }
  })
    and if filing is some(made) {
      Int(from) <= first < end
        and can_apply(application, certificates, career, made.applied)
        and has_right_issue(made, application)
    }
}

// Returns each application's filing, or none if the period has no day to apply on. One issue may
// make way for another, so this goes forward a day at a time.
pub fn file_all(
  applications: [Application],
  certificates: [Certificate],
  career: Career,
  period: Period,
) -> List<Filing?> fails PlanError | NameError {
  // Each is made at its first chance, given all of the issues.
  claim if succeeds {
    result.size == applications.size and every at, application in applications {
      is_first_chance(
        result[at],
        application,
        certificates,
        with_issues(career, result),
        period.from,
        Int(period.to) + 1,
      )
    }
  }

  positions = applications.map(application => position_of(application.certificate, certificates))
  var filings = List<Filing?>.filled(applications.size, none)
  var planned = with_issues(career, filings)
  var assessors = assessors_for(certificates, planned)
  for day in period.from..=period.to {
    invariant planned == with_issues(career, filings)
      and are_assessing(assessors, certificates, planned)
    invariant every i, other in applications {
      is_first_chance(filings[i], other, certificates, planned, period.from, Int(day))
    }

    for at, application in applications {
      invariant every i, other in applications {
        end = if i < at { Int(day) + 1 } else { Int(day) }
        is_first_chance(filings[i], other, certificates, planned, period.from, end)
      }

      if filings[at] is not none or not application.allows(day) { continue }
      if not assessors[positions[at]].answer(day).qualifies { continue }
      spec (before, earlier) = (planned, filings)
      filings[at] = Filing(application, day)
      planned = with_issues(career, filings)
      assessors = assessors_for(certificates, planned)

      // The issue comes at least a day later, so the days that have been tried keep their answers.
      proof a_filing_adds_only_its_issue(career, before, earlier, planned, filings, at, day)
      proof later_issues_change_no_answer(before, planned, day)
    }
  }

  filings
}

spec fn are_assessing(assessors: [Assessor], certificates: [Certificate], career: Career) -> Bool {
  assessors.size == certificates.size and every at, assessor in assessors {
    assessor.certificate == certificates[at] and assessor.career == career
  }
}

fn assessors_for(certificates: [Certificate], career: Career) -> List<Assessor> {
  claim are_assessing(result, certificates, career)

  certificates.map(certificate => Assessor(certificate, career))
}
