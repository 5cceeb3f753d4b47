// The steps by which `Dossier.try_plan` writes a plan into the record. They're a part of
// dossiers.stet because each builds a Dossier.
part of dossiers

// Writes each tour into the record in turn, just as an offer's contract is.
fn Dossier.after_tours(self, tours: [Contract]) -> Dossier fails PlanError | NameError | Clash {
  claim if succeeds {
    result.rulebook == @rulebook and has_same_papers(result.events, @events)
  }

  claim if succeeds {
    are_written_in(tours, log_of(@events, @today), log_of(result.events, result.today))
      and every tour in tours { @today <= tour.period.from }
  }

  var served = self
  for tour in tours {
    if @is_backdated(tour) { fail :tour_before_today(tour.ship, tour.period.from) }
    served = served.after(tour)
  }

  served
}

// Returns the dossier as of another day. A voyage with no leave is given one first, so that it
// doesn't run on to that day.
fn Dossier.moved_to(self, day: Day) -> Dossier {
  claim result.rulebook == @rulebook and result.today == day
  claim has_same_papers(result.events, @events) and has_every_leave(result.events)
  claim log_of(result.events, day) == log_of(@events, @today)

  Dossier { ..self, today: day, events: records.with_log(@events, log_of(@events, @today)) }
}

// Returns the dossier with an event for each issue.
fn Dossier.after_filings(self, filed: [Filing?]) -> Dossier fails IssueConflict {
  claim if succeeds {
    result.rulebook == @rulebook
      and result.today == @today
      and result.career == with_issues(@career, filed)
      and has_papers_of(result.events, @events, filed)
      and result.events.filter(event => event.is_shipboard())
        == @events.filter(event => event.is_shipboard())
  }

  issues = filed.filter_map(filing => filing.map(made => Event.certificate(made.issue)))
  (events, career) = (@events + issues, with_issues(@career, filed))
  check_issues(events)
  proof issues_fit_their_events(@career, @events, career, events, filed, log_of(@events, @today))
  Dossier { ..self, events, career }
}
