// When a plan's applications are made, and what's issued for them.

pub module

import ./careers { Career }
import ./dates { Day, Period, latest_day, months_starting }
import ./names { NameError }
import ./plans { Application, PlanError }
import ./records { Issue }
import ./requirements { Certificate }
import ./standings { Assessor }

// An application as it's made.
pub data Filing { applied: Day, issue: Issue }

pub fn Filing.new(application: Application, applied: Day) -> Filing fails PlanError {
  name = application.certificate
  issued = applied.plus_days(application.wait_days) else fail :issued_too_late(name)
  expires = match application.valid_months {
    some(months) => months_starting(issued, months)?.to else fail :expires_too_late(name)
    none => latest_day
  }

  Filing { applied, issue: Issue { name, issued, expires } }
}

// Returns the career with the issues of those applications that are made.
pub fn with_issues(career: Career, filings: [Filing?]) -> Career {
  issued = filings.filter_map(filing => filing.map(made => made.issue.holding()))
  Career { ..career, holdings: career.holdings + issued }
}

// Returns each application's filing, or none if the period has no day to apply on. One issue may
// make way for another, so this goes forward a day at a time. An issue comes at least a day after
// its application, so it can't change the answer for a day that has been tried.
pub fn file_all(
  applications: [Application],
  certificates: [Certificate],
  career: Career,
  period: Period,
) -> List<Filing?> fails PlanError | NameError {
  positions = applications.map(application => position_of(application.certificate, certificates))
  var filings = List<Filing?>.filled(applications.size, none)
  var assessors = assessors_for(certificates, career)
  for day in period.from..=period.to {
    for at, application in applications {
      if filings[at] is not none or not application.allows(day) { continue }
      if not assessors[positions[at]].answer(day).qualifies { continue }
      filings[at] = Filing(application, day)
      assessors = assessors_for(certificates, with_issues(career, filings))
    }
  }

  filings
}

fn position_of(name: Str, certificates: [Certificate]) -> Size fails NameError {
  certificates.find_where(certificate => certificate.name == name)
    else fail :unknown(:certificate, name)
}

fn assessors_for(certificates: [Certificate], career: Career) -> List<Assessor> {
  certificates.map(certificate => Assessor(certificate, career))
}
