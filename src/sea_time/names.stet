// Checks names against the rulebook's lists. A misspelled one would match nothing, and so would
// silently cost the seafarer that service.

pub module

import ./records { Event }
import ./requirements { Certificate, Credit, Rulebook }

pub type NameKind = rank | waters | course | certificate
pub type NameError = unknown(kind: NameKind, name: Text) | repeated_certificate(name: Text)

pub NameError is Shown {
  fn text(self) -> Text {
    match self {
      :unknown(kind, name) => "the rulebook has no {kind.name} \"{name}\""
      :repeated_certificate(name) => "the certificate \"{name}\" is listed twice"
    }
  }
}

pub fn check_rulebook(rulebook: Rulebook) fails NameError {
  var seen = Set<Text>()
  for certificate in rulebook.certificates {
    if seen.has(certificate.name) { fail :repeated_certificate(certificate.name) }
    seen.add(certificate.name)
    for route in certificate.seek + certificate.keep {
      for name in route.prerequisites { check_name(rulebook, :certificate, name) }
      for credit in route.credits { check_credit(rulebook, credit) }
    }
  }
}

fn check_credit(rulebook: Rulebook, credit: Credit) fails NameError {
  if credit.holding is some(name) { check_name(rulebook, :certificate, name) }
  match credit.service {
    :sea(filter) | :yard(filter) => {
      for name in filter.ranks else [] { check_name(rulebook, :rank, name) }
      for name in filter.waters else [] { check_name(rulebook, :waters, name) }
    }
    :training(courses) => for name in courses { check_name(rulebook, :course, name) }
  }
}

pub spec fn has_known_names(event: Event, rulebook: Rulebook) -> Bool {
  match event {
    :join(join) => rulebook.ranks.has(join.rank) and rulebook.waters.has(join.waters)
    :promotion(promotion) => rulebook.ranks.has(promotion.rank)
    :waters(change) => rulebook.waters.has(change.waters)
    :training(training) => rulebook.courses.has(training.course)
    :certificate(issue) => any listed in rulebook.certificates { listed.name == issue.name }
    :yard(_) | :leave(_) => true
  }
}

pub fn check_events(rulebook: Rulebook, events: [Event]) fails NameError {
  claim succeeds == every event in events { has_known_names(event, rulebook) }

  for event in events {
    match event {
      :join(join) => {
        check_name(rulebook, :rank, join.rank)
        check_name(rulebook, :waters, join.waters)
      }
      :promotion(promotion) => check_name(rulebook, :rank, promotion.rank)
      :waters(change) => check_name(rulebook, :waters, change.waters)
      :training(training) => check_name(rulebook, :course, training.course)
      :certificate(issue) => check_name(rulebook, :certificate, issue.name)
      :yard(_) | :leave(_) => {}
    }
  }
}

fn check_name(rulebook: Rulebook, kind: NameKind, name: Str) fails NameError {
  is_known = match kind {
    :rank => rulebook.ranks.has(name)
    :waters => rulebook.waters.has(name)
    :course => rulebook.courses.has(name)
    :certificate => {
      _ = position_of(name, rulebook.certificates)
      return
    }
  }

  if not is_known { fail :unknown(kind, name) }
}

// Finds the certificate with this name, and refuses one that isn't listed.
internal fn position_of(name: Str, certificates: [Certificate]) -> Size fails NameError {
  certificates.find_where(certificate => certificate.name == name)
    else fail :unknown(:certificate, name)
}
