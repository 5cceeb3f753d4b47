// Which certificates can be kept or sought.

pub module

import ./careers { Career, is_for_life, is_held, is_held_for_life }
import ./dates { Day, Period, latest_day }
import ./progress { Progress, Tracker, is_progress, meets }
import ./requirements { Certificate, Route }

pub spec fn qualifies_for(certificate: Certificate, career: Career, day: Day) -> Bool {
  meets_any(routes_for(certificate, career, day), career, day)
}

pub spec fn routes_for(certificate: Certificate, career: Career, day: Day) -> [Route] {
  if is_held_for_life(certificate.name, career, day) { return [] }
  if was_issued(certificate, career, day) { certificate.keep } else { certificate.seek }
}

pub spec fn meets_any(routes: [Route], career: Career, day: Day) -> Bool {
  routes.size == 0 or any route in routes { meets(route, career, day) }
}

pub spec fn was_issued(certificate: Certificate, career: Career, day: Day) -> Bool {
  any holding in career.holdings {
    holding.certificate == certificate.name and holding.period.from <= day
  }
}

// The day in each case is the last on which the certificate is valid.
pub type Tenure = never_held | held_for_life | held_through(Day) | expired(Day)

pub data Standing {
  certificate: Text,
  tenure: Tenure,
  routes: List<Progress>,
  // The routes on the day it expires. It's empty unless the tenure is `held_through`.
  at_expiry: List<Progress>,
}

// Returns whether the certificate can be sought or, once it has been issued, kept.
pub fn Standing.qualifies(self) -> Bool { is_enough(@routes) }

// Returns whether it's held, but as the record stands, no route will be met on the day it expires.
pub fn Standing.is_short_at_expiry(self) -> Bool { not is_enough(@at_expiry) }

// A certificate with no routes asks for nothing.
fn is_enough(routes: [Progress]) -> Bool {
  routes.is_empty() or routes.any(route => route.is_met())
}

// Whether the answer, the tenure, the warning and each route's figures are right for this day.
pub spec fn is_standing(
  standing: Standing,
  certificate: Certificate,
  career: Career,
  day: Day,
) -> Bool {
  standing.certificate == certificate.name
    and standing.qualifies() == qualifies_for(certificate, career, day)
    and (standing.tenure is :never_held) == not was_issued(certificate, career, day)
    and (standing.tenure is :held_for_life | :held_through(_))
      == is_held(certificate.name, career, Int(day))
    and has_right_expiry(standing.tenure, certificate.name, career, day)
    and standing.is_short_at_expiry()
      == (standing.tenure is :held_through(last) and not qualifies_for(certificate, career, last))
    and is_progress_of_each(standing.routes, routes_for(certificate, career, day), career, day)
    and if standing.tenure is :held_through(last) {
      is_progress_of_each(standing.at_expiry, routes_for(certificate, career, last), career, last)
    } else {
      standing.at_expiry.size == 0
    }
}

spec fn has_right_expiry(tenure: Tenure, name: Text, career: Career, day: Day) -> Bool {
  match tenure {
    :never_held => true
    :held_for_life => lasts_through(latest_day, name, career, day)
    :held_through(last) => last < latest_day and lasts_through(last, name, career, day)
    :expired(last) => lasts_through(last, name, career, day)
  }
}

// Whether `last` is the latest expiry among the certificate's issues up to `day`.
spec fn lasts_through(last: Day, name: Text, career: Career, day: Day) -> Bool {
  (any holding in career.holdings {
    holding.certificate == name and holding.period.from <= day and holding.period.to == last
  })
    and every holding in career.holdings {
      if holding.certificate == name and holding.period.from <= day { holding.period.to <= last }
    }
}

pub spec fn is_progress_of_each(
  found: [Progress],
  routes: [Route],
  career: Career,
  day: Day,
) -> Bool {
  found.size == routes.size
    and every at, route in routes { is_progress(found[at], route, career, day) }
}

pub fn assess(certificate: Certificate, career: Career, day: Day) -> Standing {
  claim is_standing(result, certificate, career, day)

  held = tenure(certificate, career, day)
  trackers = open_routes(certificate, career, day).map(route => Tracker(route, career))

  // The same routes apply at the expiry, unless an issue for life is planned by then.
  at_expiry: List<Progress> = match held {
    :held_through(last_day) if tenure(certificate, career, last_day) is not :held_for_life =>
      progress_on(last_day, trackers)
    else => []
  }

  Standing {
    certificate: certificate.name,
    tenure: held,
    routes: progress_on(day, trackers),
    at_expiry,
  }
}

fn progress_on(day: Day, trackers: [Tracker]) -> List<Progress> {
  trackers.map(tracker => tracker.progress(day))
}

// What there is to qualify for: a first issue, one that's valid, or one that has expired.
pub type Goal = sought | kept | renewed

// What `status` says of a certificate, without its dates and figures.
pub data Answer { qualifies: Bool, goal: Goal }

pub spec fn answer_on(certificate: Certificate, career: Career, day: Day) -> Answer {
  goal: Goal = if is_held(certificate.name, career, Int(day)) {
    :kept
  } else if was_issued(certificate, career, day) {
    :renewed
  } else {
    :sought
  }

  Answer { qualifies: qualifies_for(certificate, career, day), goal }
}

// Keeps the trackers of all a certificate's routes, so that asking about many days is cheap.
pub type Assessor {
  pub readonly certificate: Certificate,
  pub readonly career: Career,
  seek: List<Tracker>,
  keep: List<Tracker>,
}
  claim are_tracking(@seek, @certificate.seek, @career)
  claim are_tracking(@keep, @certificate.keep, @career)

spec fn are_tracking(trackers: [Tracker], routes: [Route], career: Career) -> Bool {
  trackers.size == routes.size
    and every at, tracker in trackers { tracker.route == routes[at] and tracker.career == career }
}

pub fn Assessor.new(certificate: Certificate, career: Career) -> Assessor {
  claim result.certificate == certificate and result.career == career

  Assessor {
    certificate,
    career,
    seek: certificate.seek.map(route => Tracker(route, career)),
    keep: certificate.keep.map(route => Tracker(route, career)),
  }
}

// Returns the figures of the routes that the seafarer is judged by on this day.
pub fn Assessor.routes(self, day: Day) -> List<Progress> {
  claim is_progress_of_each(result, routes_for(@certificate, @career, day), @career, day)
  claim is_enough(result) == qualifies_for(@certificate, @career, day)

  progress_on(day, applying_to(tenure(@certificate, @career, day), @seek, @keep))
}

pub fn Assessor.answer(self, day: Day) -> Answer {
  claim result == answer_on(@certificate, @career, day)

  goal: Goal = match tenure(@certificate, @career, day) {
    :never_held => :sought
    :held_for_life | :held_through(_) => :kept
    :expired(_) => :renewed
  }

  Answer { qualifies: is_enough(@routes(day)), goal }
}

// Returns the routes that the seafarer is judged by on this day.
pub fn open_routes(certificate: Certificate, career: Career, day: Day) -> [Route] {
  claim result == routes_for(certificate, career, day)

  applying_to(tenure(certificate, career, day), certificate.seek, certificate.keep)
}

// Decides which routes someone with this tenure is judged by. The lists may hold the routes
// themselves, or their trackers.
fn applying_to<T>(held: Tenure, seek: [T], keep: [T]) -> [T] {
  match held {
    :never_held => seek
    :held_for_life => []
    :held_through(_) | :expired(_) => keep
  }
}

internal fn tenure(certificate: Certificate, career: Career, day: Day) -> Tenure {
  last_day = latest_expiry(certificate, career, day) else return :never_held
  if is_for_life(last_day) {
    :held_for_life
  } else if last_day >= day {
    :held_through(last_day)
  } else {
    :expired(last_day)
  }
}

// An offer or a plan asks this for each of its days, so it builds no list.
fn latest_expiry(certificate: Certificate, career: Career, day: Day) -> Day? {
  claim match result {
    some(last) => lasts_through(last, certificate.name, career, day)
    none => not was_issued(certificate, career, day)
  }

  var latest: Day? = none
  for holding in career.holdings {
    Period { from, to } = holding.period
    if holding.certificate == certificate.name and from <= day { latest = max(latest else to, to) }
  }

  latest
}
