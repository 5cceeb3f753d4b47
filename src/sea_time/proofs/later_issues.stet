// An issue changes nothing on the days before it.
import ../careers { Career }
import ../dates { Day }
import ../ledgers { earns, total_worth, worth }
import ../progress { counted_period, meets }
import ../requirements { Certificate, Credit, Route }
import ../standings { qualifies_for, routes_for }

// Whether two careers differ only in what's issued after this day.
pub spec fn is_same_through(day: Day, a: Career, b: Career) -> Bool {
  a.stretches == b.stretches
    and (every holding in a.holdings { holding.period.from > day or b.holdings.has(holding) })
    and every holding in b.holdings { holding.period.from > day or a.holdings.has(holding) }
}

pub proof fn later_issues_change_no_total(
  a: Career,
  b: Career,
  credits: [Credit],
  start: Int,
  day: Day,
) {
  require is_same_through(day, a, b)
  claim total_worth(credits, a, start, Int(day) + 1) == total_worth(credits, b, start, Int(day) + 1)

  prove every past in start..Int(day) + 1 {
    worth(credits, a, past) == worth(credits, b, past)
  } by {
    prove every credit in credits { earns(credit, a, past) == earns(credit, b, past) }
  }
}

proof fn later_issues_meet_no_route(a: Career, b: Career, route: Route, day: Day) {
  require is_same_through(day, a, b)
  claim meets(route, a, day) == meets(route, b, day)

  start = Int(counted_period(route, day).from)
  later_issues_change_no_total(a, b, route.credits, start, day)
  prove every credit in route.credits {
    total_worth([credit], a, start, Int(day) + 1) == total_worth([credit], b, start, Int(day) + 1)
  } by {
    later_issues_change_no_total(a, b, [credit], start, day)
  }
}

pub proof fn later_issues_change_no_answer(a: Career, b: Career, last: Day) {
  require is_same_through(last, a, b)
  claim every certificate: Certificate {
    every day: Day {
      if day <= last {
        qualifies_for(certificate, a, day) == qualifies_for(certificate, b, day)
      }
    }
  } by {
    prove every route in routes_for(certificate, a, day) {
      meets(route, a, day) == meets(route, b, day)
    } by {
      later_issues_meet_no_route(a, b, route, day)
    }
  }
}
