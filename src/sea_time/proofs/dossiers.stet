// Adding issues both to a career and to its record keeps the two in step.
part of dossiers

proof fn issues_fit_their_events(
  before: Career,
  own: [Event],
  after: Career,
  events: [Event],
  filed: [Filing?],
  log: [Event],
) {
  require is_career_of(before, own, log)
  require is_with_issues(after, before, filed), has_papers_of(events, own, filed)
  claim is_career_of(after, events, log)

  prove every day: Day {
    every name: Text {
      is_held(name, after, Int(day)) == was_certified(events, day, name)
        and is_held_for_life(name, after, day) == was_certified_for_life(events, day, name)
    }
  } by {
    holdings_gain_the_issues(before, after, filed, day, name)
    events_gain_the_issues(own, events, filed, day, name)
  }
}

// Whether one of the filings gives a certificate that's valid on each of `from..=to`.
spec fn gives(filed: [Filing?], name: Text, from: Day, to: Day) -> Bool {
  any filing in filed {
    filing is some(made)
      and made.issue.name == name
      and made.issue.issued <= from
      and to <= made.issue.expires
  }
}

proof fn holdings_gain_the_issues(
  before: Career,
  after: Career,
  filed: [Filing?],
  day: Day,
  name: Text,
) {
  require is_with_issues(after, before, filed)
  claim is_held(name, after, Int(day))
    == (is_held(name, before, Int(day)) or gives(filed, name, day, day))
  claim is_held_for_life(name, after, day)
    == (is_held_for_life(name, before, day) or gives(filed, name, day, latest_day))

  prove every filing in filed {
    if filing is some(made) { after.holdings.has(made.issue.holding()) }
  }
}

proof fn events_gain_the_issues(
  own: [Event],
  events: [Event],
  filed: [Filing?],
  day: Day,
  name: Text,
) {
  require has_papers_of(events, own, filed)
  claim was_certified(events, day, name)
    == (was_certified(own, day, name) or gives(filed, name, day, day))
  claim was_certified_for_life(events, day, name)
    == (was_certified_for_life(own, day, name) or gives(filed, name, day, latest_day))

  prove every filing in filed {
    if filing is some(made) { events.has(:certificate(made.issue)) }
  }
}
