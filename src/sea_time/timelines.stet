// What `status` would say of a certificate on each day of a period.

pub module

import ./careers { Career }
import ./dates { Day, Period }
import ./progress { Progress }
import ./requirements { Certificate }
import ./standings { Answer, Assessor, answer_on, is_progress_of_each, qualifies_for, routes_for }

// The runs are in order, and cover the whole period.
pub data Timeline { certificate: Text, runs: List<Run> }

// A longest stretch of days with one answer. If that's "can't", it has figures for its first day
// if it follows a "can", and for its last day if the period ends then.
pub data Run { period: Period, answer: Answer, figures: List<Figures> }

pub data Figures { day: Day, routes: List<Progress> }

// Whether the runs follow one another from the period's first day to its last, and each is right.
pub spec fn is_timeline(
  timeline: Timeline,
  certificate: Certificate,
  career: Career,
  period: Period,
) -> Bool {
  runs = timeline.runs
  timeline.certificate == certificate.name
    and runs.size > 0
    and runs[0].period.from == period.from
    and runs[runs.size - 1].period.to == period.to
    and are_adjacent(runs)
    and every run in runs { is_run(run, certificate, career, period) }
}

spec fn are_adjacent(runs: [Run]) -> Bool {
  every at in 1..runs.size { Int(runs[at].period.from) == Int(runs[at - 1].period.to) + 1 }
}

// Whether each of its days has its answer and the next day doesn't, and it has the right figures.
pub spec fn is_run(run: Run, certificate: Certificate, career: Career, whole: Period) -> Bool {
  Period { from, to } = run.period
  follows_can = from > whole.from and qualifies_for(certificate, career, from - 1)
  shown: [Day] = if run.answer.qualifies {
    []
  } else if follows_can and from < to and to == whole.to {
    [from, to]
  } else if follows_can {
    [from]
  } else if to == whole.to {
    [to]
  } else {
    []
  }

  whole.from <= from
    and to <= whole.to
    and (every day: Day {
      if from <= day <= to { answer_on(certificate, career, day) == run.answer }
    })
    and (to == whole.to or answer_on(certificate, career, to + 1) != run.answer)
    and run.figures.map(figures => figures.day) == shown
    and every figures in run.figures {
      is_progress_of_each(
        figures.routes,
        routes_for(certificate, career, figures.day),
        career,
        figures.day,
      )
    }
}

pub fn Timeline.new(certificate: Certificate, career: Career, period: Period) -> Timeline {
  claim is_timeline(result, certificate, career, period)

  assessor = Assessor(certificate, career)
  var runs: List<Run> = [run_from(period.from, assessor, period)]
  while runs[runs.size - 1].period.to < period.to {
    runs.push(run_from(runs[runs.size - 1].period.to + 1, assessor, period))
  }

  Timeline { certificate: certificate.name, runs }
}

// Totals can fall as well as rise, so this tries each day and can't bisect.
fn run_from(from: Day, assessor: Assessor, whole: Period) -> Run {
  proved require whole.has(from)
  claim result.period.from == from and is_run(result, assessor.certificate, assessor.career, whole)

  answer = assessor.answer(from)
  var to = from
  while to < whole.to and assessor.answer(to + 1) == answer { to += 1 }

  var shown = List<Day>()
  if not answer.qualifies {
    if from > whole.from and assessor.answer(from - 1).qualifies { shown.push(from) }
    if to == whole.to { shown.push_unique(to) }
  }

  figures = shown.map(day => Figures { day, routes: assessor.routes(day) })
  Run { period: Period { from, to }, answer, figures }
}
