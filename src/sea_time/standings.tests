import ./careers { Holding }
import ./model { DayNumber, Entry, ModelRoute }
import ./samples { at_sea, cadet, march, stretch, watch_held }

const watch: Certificate = Certificate {
  name: "Watch",
  seek: [Route { name: "first issue", days: 20, credits: [at_sea] }],
  keep: [Route { name: "renewal", days: 10, credits: [at_sea], within_months: 1 }],
}

test "a certificate is sought until it's issued, and kept from then on" {
  career = Career { holdings: [watch_held(20, 40), watch_held(5, 9)] }
  (day, expected, route) = each(
    (4, Tenure.never_held, "first issue"),
    (5, Tenure.held_through(march(9)), "renewal"),
    (9, Tenure.held_through(march(9)), "renewal"),
    (10, Tenure.expired(march(9)), "renewal"),
    (20, Tenure.held_through(march(40)), "renewal"),
  )
  standing = assess(watch, career, march(day))
  expect standing.tenure == expected
  expect standing.routes[0].total.name == route
}

test "a certificate with no expiry is held for life" {
  holding = Holding { certificate: "Watch", period: Period { from: march(1), to: latest_day } }
  career = Career { holdings: [holding] }
  expect assess(watch, career, march(1)).tenure == :held_for_life
  expect not assess(watch, career, march(1)).is_short_at_expiry()
}

test "service that's enough today may be too old when the certificate expires" {
  expiry = each(31, 32)
  career = Career { stretches: [stretch(1, 10, :sea(cadet))], holdings: [watch_held(1, expiry)] }
  expect assess(watch, career, march(10)).qualifies()
  expect assess(watch, career, march(10)).is_short_at_expiry() == (expiry == 32)
  expect not assess(Certificate { ..watch, keep: [] }, career, march(10)).is_short_at_expiry()
}

test "who qualifies matches the model" (
  seek: [ModelRoute; 2],
  keep: ModelRoute,
  entries: List<Entry>,
  day: DayNumber,
) {
  certificate = Certificate {
    name: "Watch",
    seek: seek.map(route => route.to_route()),
    keep: [keep.to_route()],
  }

  is_issued = entries.any(entry => entry.doing is :holding_watch and entry.from <= day)
  expected = if model.has_watch_for_life(entries, day) {
    true
  } else if is_issued {
    model.qualifies([keep], entries, day)
  } else {
    model.qualifies(seek, entries, day)
  }

  expect assess(certificate, model.career_of(entries), march(day)).qualifies() == expected
}
