// The way in to the library. A Dossier checks its inputs once, and then answers questions.

pub module

part plan_steps, proofs/dossiers

import ./careers { Career, is_held, is_held_for_life }
import ./contracts { Clash, Contract, are_written_in, has_room, is_written_in }
import ./dates { Day, Period, latest_day }
import ./diaries {
  do_issues_agree, expires_later, has_same_papers, is_career_of, is_consistent, was_certified,
  was_certified_for_life,
}
import ./filings { Filing, file_all, has_papers_of, is_first_chance, is_with_issues, with_issues }
import ./issues { IssueConflict, check_issues }
import ./names { NameError, has_known_names }
import ./offers { Outlook, is_outlook }
import ./plans { Plan, PlanError }
import ./records { Event, OpenVoyage, Record, RecordError, has_every_leave, is_open_voyage, log_of }
import ./requirements { Certificate, Rulebook }
import ./standings { Standing, is_standing, was_issued }
import ./statements { Statement }
import ./timelines { Timeline, is_timeline }

// One seafarer's career, under one rulebook, as it stands on one day.
pub type Dossier {
  pub readonly seafarer: Text,
  pub readonly today: Day,
  pub readonly rulebook: Rulebook,
  pub readonly events: List<Event>,
  pub readonly career: Career,
}
  claim is_consistent(log_of(@events, @today))
  claim is_career_of(@career, @events, log_of(@events, @today))
  claim do_issues_agree(@events)

pub fn Dossier.new(take rulebook: Rulebook, take record: Record, today: Day) -> Dossier
    fails NameError | RecordError | IssueConflict {
  claim if succeeds {
    result.rulebook == rulebook and result.events == record.events and result.today == today
  }

  claim succeeds
    == ((names.check_rulebook(rulebook) succeeds)
      and is_consistent(log_of(record.events, today))
      and do_issues_agree(record.events)
      and every event in record.events { has_known_names(event, rulebook) })
  claim if fails RecordError(_) { not is_consistent(log_of(record.events, today)) }

  names.check_rulebook(rulebook)
  names.check_events(rulebook, record.events)
  career = records.career_of(record.events, today)
  check_issues(record.events)
  Dossier { seafarer: record.seafarer, today, rulebook, events: record.events, career }
}

// Returns the record's last voyage, if that has no leave. Every answer counts its days.
pub fn Dossier.open_voyage(self) -> OpenVoyage? {
  claim is_open_voyage(result, @events, log_of(@events, @today))

  records.open_voyage(@events, @today)
}

// Returns where the seafarer stands today with each certificate, in the rulebook's order.
pub fn Dossier.status(self) -> List<Standing> {
  claim result.size == @rulebook.certificates.size
  claim every at, certificate in @rulebook.certificates {
    is_standing(result[at], certificate, @career, @today)
  }

  // A certificate that the record gives for life can always be kept, and nothing is asked for it.
  claim every at, certificate in @rulebook.certificates {
    if was_certified_for_life(@events, @today, certificate.name) {
      result[at].qualifies() and result[at].routes.size == 0
    }
  }

  // It's said never to expire only if it has an issue for life, and no later one that expires.
  claim every standing in result {
    if standing.tenure is :held_for_life {
      any event in @events {
        event is :certificate(issue)
          and issue.name == standing.certificate
          and issue.expires == latest_day
          and not expires_later(@events, issue.name, issue.issued)
      }
    }
  }

  @rulebook.certificates.map(certificate => standings.assess(certificate, @career, @today))
}

// Returns the dossier as it would stand on the contract's last day, once that has been served.
pub fn Dossier.after(self, contract: Contract) -> Dossier fails NameError | Clash {
  spec log = log_of(@events, @today)

  claim succeeds
    == (has_room(log, contract.period)
      and @rulebook.ranks.has(contract.rank)
      and @rulebook.waters.has(contract.waters))
  claim if succeeds {
    result.today == contract.period.to and result.rulebook == @rulebook
  }

  claim if succeeds {
    is_written_in(contract.events(), contract.period, log, log_of(result.events, result.today))
  }

  claim if succeeds {
    has_same_papers(result.events, @events) and has_every_leave(result.events)
  }

  names.check_events(@rulebook, contract.events())
  events = contract.add_to(@events, @today)
  career = records.career_of(events, contract.period.to) catch _ {
    prove false  // This line is never reached.
    panic("a contract is written in between two voyages")
  }

  Dossier { ..copy self, today: contract.period.to, events, career }
}

// Returns what the contract would do for each certificate, in the rulebook's order.
pub fn Dossier.try_offer(self, contract: Contract) -> List<Outlook> fails NameError | Clash {
  claim succeeds == (@after(contract) succeeds)
  claim if succeeds {
    result.size == @rulebook.certificates.size and every at, certificate in @rulebook.certificates {
      is_outlook(result[at], certificate, @career, @after(contract).career, contract.period)
    }
  }

  // With the contract, they stand just as `status` will say once it's served.
  claim if succeeds {
    result.map(outlook => outlook.with_contract) == @after(contract).status()
  }

  served = @after(contract)
  @rulebook.certificates.map(
    certificate => offers.outlook(certificate, @career, served.career, contract.period)
  )
}

// Returns the day of the certificate's first issue, if that's after today and no later than the
// contract's last day. The offer is then about keeping the certificate, and not about earning it.
pub fn Dossier.planned_issue(self, certificate: Certificate, contract: Contract) -> Day? {
  claim (result is not none)
    == (was_issued(certificate, @career, contract.period.to)
      and not was_issued(certificate, @career, @today))
  claim if result is some(first) {
    every day: Day { was_issued(certificate, @career, day) == (first <= day) }
  }

  issues = @career.holdings.filter(holding => holding.certificate == certificate.name)
  first = try issues.map(holding => holding.period.from).min()
  if @today < first <= contract.period.to { first } else { none }
}

// Returns whether the contract starts before today. It's still judged as if served from its start.
pub fn Dossier.is_backdated(self, contract: Contract) -> Bool { contract.period.from < @today }

// What comes of a plan.
pub data Forecast {
  timelines: List<Timeline>,  // Each certificate has one, in the rulebook's order.
  filings: List<Filing?>,     // Each application has one, as listed. It's none if it's never made.
  at_end: Dossier,            // This is as of `until`, with the whole plan written into the record.
}

// Returns where the seafarer would stand on each day from today until the plan ends.
pub fn Dossier.try_plan(self, plan: Plan) -> Forecast
    fails PlanError | NameError | Clash | IssueConflict {
  claim if succeeds {
    @today <= plan.until
      and result.at_end.rulebook == @rulebook
      and result.at_end.today == plan.until
  }

  // The record at the end has its own courses and certificates, the plan's issues, and no others.
  claim if succeeds { has_papers_of(result.at_end.events, @events, result.filings) }
  claim if succeeds { has_every_leave(result.at_end.events) }

  // Its log is the present one with each tour written in, and none of those starts before today.
  claim if succeeds {
    are_written_in(plan.tours(), log_of(@events, @today), log_of(result.at_end.events, plan.until))
      and every tour in plan.tours() { @today <= tour.period.from }
  }

  // The timelines and the applications both go by that record.
  claim if succeeds {
    result.timelines.size == @rulebook.certificates.size
      and every at, certificate in @rulebook.certificates {
        is_timeline(result.timelines[at], certificate, result.at_end.career, Period {
          from: @today,
          to: plan.until,
        })
      }
  }

  claim if succeeds {
    result.filings.size == plan.applications.size and every at, application in plan.applications {
      is_first_chance(
        result.filings[at],
        application,
        @rulebook.certificates,
        result.at_end.career,
        @today,
        Int(plan.until) + 1,
      )
    }
  }

  if plan.until < @today { fail :ends_before_today(plan.until) }
  period = Period { from: @today, to: plan.until }
  served = @after_tours(plan.tours()).moved_to(plan.until)
  filed = file_all(plan.applications, @rulebook.certificates, served.career, period)
  at_end = served.after_filings(filed)
  timelines =
    @rulebook.certificates.map(certificate => Timeline(certificate, at_end.career, period))
  Forecast { timelines, filings: filed, at_end }
}

// Explains today's total for each route to keeping or seeking the certificate with this name.
pub fn Dossier.statements(self, name: Str) -> List<Statement> fails NameError {
  certificate = @rulebook.certificates[names.position_of(name, @rulebook.certificates)]
  standings.open_routes(certificate, @career, @today)
    .map(route => Statement(route, @career, @today))
}
