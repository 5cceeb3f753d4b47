// What a seafarer can rely on of a plan. Dossier.try_plan is proved to give a record and timelines
// as these lemmas require.
import ./careers { Career }
import ./dates { Day, Period }
import ./dossiers { Dossier }
import ./filings { Filing, is_with_issues }
import ./ledgers { total_worth }
import ./proofs/later_issues { later_issues_change_no_answer, later_issues_change_no_total }
import ./proofs/same_days {
  same_days_give_same_answer, same_days_give_same_figures, same_days_give_same_routes,
  same_record_gives_same_days,
}
import ./records { has_every_leave }
import ./requirements { Certificate, Credit }
import ./standings { Standing, is_standing, qualifies_for, routes_for }
import ./timelines { Run, Timeline, is_run, is_timeline }

// No day of a plan is left without an answer.
pub proof fn every_day_is_in_a_run(
  timeline: Timeline,
  certificate: Certificate,
  career: Career,
  period: Period,
  day: Day,
) {
  require is_timeline(timeline, certificate, career, period), period.has(day)
  claim any run in timeline.runs { run.period.has(day) }

  // It's in the first run that doesn't end before it.
  prove timeline.runs.find_where(run => day <= run.period.to) is some(at)
    and timeline.runs[at].period.has(day)
}

// On any day of a run, `status` says what the run does, for the record that the plan ends with.
pub proof fn a_plan_says_what_status_will(
  at_end: Dossier,
  period: Period,
  certificate: Certificate,
  run: Run,
  later: Dossier,
  standing: Standing,
) {
  require has_every_leave(at_end.events), is_run(run, certificate, at_end.career, period)
  require later.events == at_end.events, run.period.has(later.today)
  require is_standing(standing, certificate, later.career, later.today)

  claim standing.qualifies() == run.answer.qualifies
  claim match run.answer.goal {
    :sought => standing.tenure is :never_held
    :kept => standing.tenure is :held_for_life | :held_through(_)
    :renewed => standing.tenure is :expired(_)
  }

  claim every figures in run.figures {
    if figures.day == later.today { figures.routes == standing.routes }
  }

  (planned, real, day) = (at_end.career, later.career, later.today)
  same_record_gives_same_days(at_end, later)
  same_days_give_same_answer(planned, real, certificate, day)
  same_days_give_same_routes(planned, real, certificate, day)
  prove every figures in run.figures {
    if figures.day == day { figures.routes == standing.routes }
  } by {
    if figures.day == day {
      same_days_give_same_figures(
        planned,
        real,
        routes_for(certificate, real, day),
        day,
        figures.routes,
        standing.routes,
      )
    }
  }
}

// Until a plan's first issue, every total and answer is as it would be with no applications.
pub proof fn nothing_counts_before_its_issue(
  planned: Career,
  career: Career,
  filings: [Filing?],
  certificate: Certificate,
  credits: [Credit],
  start: Int,
  day: Day,
) {
  require is_with_issues(planned, career, filings)
  require every filing in filings {
    if filing is some(made) { day < made.issue.issued }
  }

  claim qualifies_for(certificate, planned, day) == qualifies_for(certificate, career, day)
  claim total_worth(credits, planned, start, Int(day) + 1)
    == total_worth(credits, career, start, Int(day) + 1)

  later_issues_change_no_answer(planned, career, day)
  later_issues_change_no_total(planned, career, credits, start, day)
}
