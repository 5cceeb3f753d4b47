// Checks that a record's issues of each certificate agree with one another.

pub module

import ./careers { is_for_life }
import ./dates { Day }
import ./diaries { do_issues_agree, was_certified_for_life }
import ./records { Event }

// An issue that expires is dated later than one for life. That usually means that the earlier one
// lacks its expiry, and believing it would hide every lapse from then on.
pub data IssueConflict { certificate: Text, for_life: Day, expiring: Day }

pub IssueConflict is Shown {
  fn text(self) -> Text {
    "the {@certificate} certificate's issue of {@for_life} is for life, "
      + "but its issue of {@expiring} expires"
  }
}

// Fails with the earliest issue that expires after one for life, however they're listed.
internal fn check_issues(events: [Event]) fails IssueConflict {
  claim succeeds == do_issues_agree(events)

  firsts = first_days_for_life(events)
  conflicts = events.filter_map(event => conflict_of(event, firsts))
  if conflicts.min_by(conflict => conflict.expiring) is some(earliest) {
    prove was_certified_for_life(events, earliest.for_life, earliest.certificate)
    fail earliest
  }
}

fn conflict_of(event: Event, firsts: Map<Text, Day>) -> IssueConflict? {
  :certificate(issue) = event else return none
  for_life = try firsts.get(issue.name)
  if is_for_life(issue.expires) or issue.issued <= for_life { return none }
  IssueConflict { certificate: issue.name, for_life, expiring: issue.issued }
}

// Returns the day of each certificate's first issue for life, if it has one.
fn first_days_for_life(events: [Event]) -> Map<Text, Day> {
  claim every name: Text {
    every day: Day {
      (result.get(name) is some(first) and first <= day)
        == was_certified_for_life(events, day, name)
    }
  }

  var firsts = Map<Text, Day>()
  for event in events {
    if event is :certificate(issue) and is_for_life(issue.expires) {
      edit first = firsts.get_or_insert(issue.name, issue.issued)
      first = min(first, issue.issued)
    }
  }

  firsts
}
