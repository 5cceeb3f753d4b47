// Credits a career one calendar day at a time.

pub module

import ./amounts { Service, parts_per_day }
import ./careers { Career, Stretch, is_held }
import ./dates { Day, Period, covers }
import ./requirements { Credit, is_accepted }

// Whether the day was spent in a way that the credit pays for, with any certificate that it needs.
pub spec fn earns(credit: Credit, career: Career, day: Int) -> Bool {
  is_certified(credit, career, day) and has_service(career, day, credit)
}

// Whether the day has service that the credit accepts, outside the handover of that voyage.
pub spec fn has_service(career: Career, day: Int, credit: Credit) -> Bool {
  any stretch in career.stretches {
    covers(stretch.period, day)
      and is_accepted(stretch.activity, credit.service)
      and not (Int(stretch.joined) <= day < Int(stretch.joined) + credit.handover_days)
  }
}

spec fn is_certified(credit: Credit, career: Career, day: Int) -> Bool {
  needed = credit.holding else return true
  is_held(needed, career, day)
}

// The parts that one day is worth: the best rate that it earns, or else nothing.
pub spec fn worth(credits: [Credit], career: Career, day: Int) -> Int {
  claim 0 <= result <= parts_per_day
  claim every credit in credits {
    if earns(credit, career, day) { credit.rate.parts <= result }
  }

  claim result == 0
    or any credit in credits { earns(credit, career, day) and credit.rate.parts == result }

  last = credits.last() else return 0
  others = worth(credits[..credits.size - 1], career, day)
  if earns(last, career, day) { max(others, last.rate.parts) } else { others }
}

// The exact total for the days in `start..end`.
pub spec fn total_worth(credits: [Credit], career: Career, start: Int, end: Int) -> Int {
  claim 0 <= result <= max(end - start, 0) * parts_per_day

  range_list(start, end).sum(day => worth(credits, career, day))
}

// What a career earns under some credits. Once it's made, any period's total takes one subtraction.
pub type Ledger {
  pub readonly credits: ProofOnly<List<Credit>>,
  pub readonly career: ProofOnly<Career>,
  start: Int,
  running_totals: List<Int>,
}
  claim @running_totals.size >= 1
  claim is_within(@career, @start, @start + @running_totals.size - 1)
  claim every i, total in @running_totals {
    total == total_worth(@credits, @career, @start, @start + i)
  }

spec fn is_within(career: Career, start: Int, end: Int) -> Bool {
  every stretch in career.stretches {
    start <= Int(stretch.period.from) and Int(stretch.period.to) < end
  }
}

pub fn Ledger.new(credits: [Credit], career: Career) -> Ledger {
  claim result.credits == credits and result.career == career

  (start, end) = span(career)
  var running_totals = [0] + daily_worth(credits, career, start, end)
  for i in 1..running_totals.size {
    invariant every j in 0..i {
      running_totals[j] == total_worth(credits, career, start, start + j)
    }

    invariant every j in i..running_totals.size {
      running_totals[j] == worth(credits, career, start + j - 1)
    }

    running_totals[i] += running_totals[i - 1]
  }

  Ledger { credits: proof_only(credits), career: proof_only(career), start, running_totals }
}

pub fn Ledger.total(self, period: Period) -> Service {
  claim result.parts == total_worth(@credits, @career, Int(period.from), Int(period.to) + 1)

  Service { parts: @total_before(Int(period.to) + 1) - @total_before(Int(period.from)) }
}

// Nothing is earned outside the career's span, so the total stays level beyond both of its ends.
fn Ledger.total_before(self, day: Int) -> Int {
  @running_totals[(day - @start).clamp(0, @running_totals.size - 1)]
}

// Returns a range of days, `start..end`, that has every stretch in it.
fn span(career: Career) -> (Int, Int) {
  claim result.0 <= result.1 and is_within(career, result.0, result.1)

  first = career.stretches.min_by(stretch => stretch.period.from) else return (0, 0)
  last = career.stretches.max_by(stretch => stretch.period.to) else return (0, 0)
  (Int(first.period.from), Int(last.period.to) + 1)
}

// Each day has one slot, which keeps its best rate, so overlapping stretches can't add up.
fn daily_worth(credits: [Credit], career: Career, start: Int, end: Int) -> List<Int> {
  claim result.size == end - start
  claim every i, parts in result { parts == worth(credits, career, start + i) }

  var slots = List.filled(end - start, 0)
  for at, credit in credits {
    // Each slot has its best rate among the credits so far.
    invariant every i, parts in slots { parts == worth(credits[..at], career, start + i) }

    apply_credit(edit slots, start, credit, career)
  }

  slots
}

fn apply_credit(edit slots: [Int], start: Int, credit: Credit, career: Career) {
  claim every i, parts in slots {
    parts
      == if earns(credit, career, start + i) {
        max((old slots)[i], credit.rate.parts)
      } else {
        (old slots)[i]
      }
  }

  for stretch in career.stretches {
    if not credit.service.accepts(stretch.activity) { continue }
    for day in stretch.period.from..=stretch.period.to {
      if credit.is_handover(stretch, day) { continue }
      if credit.missing_certificate(career, day) is not none { continue }
      edit slot = slots[Int(day) - start]
      slot = max(slot, credit.rate.parts)
    }
  }
}
