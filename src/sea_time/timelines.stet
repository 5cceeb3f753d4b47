// What `status` would say of a certificate on each day of a period.

pub module

import ./careers { Career }
import ./dates { Day, Period }
import ./progress { Progress }
import ./requirements { Certificate }
import ./standings { Answer, Assessor }

// The runs are in order, and cover the whole period.
pub data Timeline { certificate: Text, runs: List<Run> }

// A longest stretch of days with one answer. If that's "can't", it has figures for its first day
// if it follows a "can", and for its last day if the period ends then.
pub data Run { period: Period, answer: Answer, figures: List<Figures> }

pub data Figures { day: Day, routes: List<Progress> }

pub fn Timeline.new(certificate: Certificate, career: Career, period: Period) -> Timeline {
  assessor = Assessor(certificate, career)
  var runs: List<Run> = [run_from(period.from, assessor, period)]
  while runs[runs.size - 1].period.to < period.to {
    runs.push(run_from(runs[runs.size - 1].period.to + 1, assessor, period))
  }

  Timeline { certificate: certificate.name, runs }
}

// Totals can fall as well as rise, so this tries each day and can't bisect.
fn run_from(from: Day, assessor: Assessor, whole: Period) -> Run {
  answer = assessor.answer(from)
  var to = from
  while to < whole.to and assessor.answer(to + 1) == answer { to += 1 }

  var shown = List<Day>()
  if not answer.qualifies {
    if from > whole.from and assessor.answer(from - 1).qualifies { shown.push(from) }
    if to == whole.to { shown.push_unique(to) }
  }

  figures = shown.map(day => Figures { day, routes: assessor.routes(day) })
  Run { period: Period { from, to }, answer, figures }
}
