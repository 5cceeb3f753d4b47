// Credits each calendar day of a career once, at its best rate.

pub module

part proofs/ledgers

import ./amounts { Service, parts_per_day }
import ./careers { Career, is_held }
import ./dates { Period, covers, earliest_day, latest_day }
import ./requirements { Credit, is_accepted }
import ./spells { count_before, cut_calendar, is_all_or_none, is_calendar }

// Whether the day was spent in a way that the credit pays for, with any certificate that it needs.
pub spec fn earns(credit: Credit, career: Career, day: Int) -> Bool {
  is_certified(credit, career, day) and has_service(career, day, credit)
}

// Whether the day has service that the credit accepts, outside the handover of that voyage.
pub spec fn has_service(career: Career, day: Int, credit: Credit) -> Bool {
  any stretch in career.stretches {
    covers(stretch.period, day)
      and is_accepted(stretch.activity, credit.service)
      and not (Int(stretch.joined) <= day < Int(stretch.joined) + credit.handover_days)
  }
}

spec fn is_certified(credit: Credit, career: Career, day: Int) -> Bool {
  needed = credit.holding else return true
  is_held(needed, career, day)
}

// The parts that one day is worth: the best rate that it earns, or else nothing.
pub spec fn worth(credits: [Credit], career: Career, day: Int) -> Int {
  claim 0 <= result <= parts_per_day
  claim every credit in credits {
    if earns(credit, career, day) { credit.rate.parts <= result }
  }

  claim result == 0
    or any credit in credits { earns(credit, career, day) and credit.rate.parts == result }

  last = credits.last() else return 0
  others = worth(credits[..credits.size - 1], career, day)
  if earns(last, career, day) { max(others, last.rate.parts) } else { others }
}

// The exact total for the days in `start..end`.
pub spec fn total_worth(credits: [Credit], career: Career, start: Int, end: Int) -> Int {
  claim 0 <= result <= max(end - start, 0) * parts_per_day

  range_list(start, end).sum(day => worth(credits, career, day))
}

// What a career earns under some credits. Its size goes by how often the career changes, and not by
// how many days that takes.
pub type Ledger {
  pub readonly credits: ProofOnly<List<Credit>>,
  pub readonly career: ProofOnly<Career>,
  spells: List<Period>,
  rates: List<Int>,           // The parts that each day of a spell is worth.
  earlier_totals: List<Int>,  // The total for all the days before a spell.
}
  claim is_calendar(@spells) and @rates.size == @spells.size
  claim every at, spell in @spells { is_steady(@credits, @career, spell, @rates[at]) }
  claim @earlier_totals.size == @spells.size and every at, spell in @spells {
    @earlier_totals[at] == total_worth(@credits, @career, Int(earliest_day), Int(spell.from))
  }

// Whether each day of the spell is worth this many parts.
spec fn is_steady(credits: [Credit], career: Career, spell: Period, parts: Int) -> Bool {
  every day in Int(spell.from)..=Int(spell.to) { worth(credits, career, day) == parts }
}

pub fn Ledger.new(credits: [Credit], career: Career) -> Ledger {
  claim result.credits == credits and result.career == career

  spells = cut_calendar(deciding_periods(credits, career))
  rates = rates_by_spell(credits, career, spells)
  prove every at, spell in spells { is_steady(credits, career, spell, rates[at]) } by {
    an_uncut_spell_is_steady(credits, career, spell)
  }

  var earlier_totals = List<Int>(), total = 0
  for at, spell in spells {
    invariant total
      == if at == 0 {
        0
      } else {
        total_worth(credits, career, Int(earliest_day), Int(spells[at - 1].to) + 1)
      }

    earlier_totals.push(total)
    total += rates[at] * spell.day_count()
    proof steady_days_add_up(credits, career, spell, rates[at], Int(spell.to) + 1)
  }

  Ledger { credits: proof_only(credits), career: proof_only(career), spells, rates, earlier_totals }
}

pub fn Ledger.total(self, period: Period) -> Service {
  claim result.parts == total_worth(@credits, @career, Int(period.from), Int(period.to) + 1)

  Service { parts: @total_before(Int(period.to) + 1) - @total_before(Int(period.from)) }
}

fn Ledger.total_before(self, day: Int) -> Int {
  proved require Int(earliest_day) <= day <= Int(latest_day) + 1
  claim result == total_worth(@credits, @career, Int(earliest_day), day)

  if day == Int(earliest_day) { return 0 }
  at = count_before(@spells, day) - 1
  proof steady_days_add_up(@credits, @career, @spells[at], @rates[at], day)
  @earlier_totals[at] + @rates[at] * (day - Int(@spells[at].from))
}

// Returns every stretch, handover and issue. What a day earns depends only on which of them have
// it.
internal fn deciding_periods(credits: [Credit], career: Career) -> List<Period> {
  claim every holding in career.holdings { result.has(holding.period) }
  claim every stretch in career.stretches {
    result.has(stretch.period) and every credit in credits {
      if credit.handover(stretch) is some(period) { result.has(period) }
    }
  }

  var periods = career.holdings.map(holding => holding.period)
  for stretch in career.stretches {
    periods.push(stretch.period)
    for credit in credits {
      if credit.handover(stretch) is some(period) { periods.push(period) }
    }
  }

  periods
}

// Returns the parts that a day of each spell is worth. Each spell has one slot, which keeps its
// best rate, so overlapping stretches can't add up.
fn rates_by_spell(credits: [Credit], career: Career, spells: [Period]) -> List<Int> {
  proved require is_calendar(spells)
  claim result.size == spells.size
  claim every i, parts in result { parts == worth(credits, career, Int(spells[i].from)) }

  var slots = List.filled(spells.size, 0)
  for at, credit in credits {
    // Each slot has its best rate among the credits so far.
    invariant every i, parts in slots { parts == worth(credits[..at], career, Int(spells[i].from)) }

    apply_credit(edit slots, spells, credit, career)
  }

  slots
}

// A spell's first day stands for all of its days.
fn apply_credit(edit slots: [Int], spells: [Period], credit: Credit, career: Career) {
  proved require is_calendar(spells) and slots.size == spells.size
  claim every i, parts in slots {
    parts
      == if earns(credit, career, Int(spells[i].from)) {
        max((old slots)[i], credit.rate.parts)
      } else {
        (old slots)[i]
      }
  }

  for stretch in career.stretches {
    if not credit.service.accepts(stretch.activity) { continue }
    for at in count_before(spells, Int(stretch.period.from))..spells.size {
      day = spells[at].from
      if day > stretch.period.to { break }
      if credit.is_handover(stretch, day) { continue }
      if credit.missing_certificate(career, day) is not none { continue }
      slots[at] = max(slots[at], credit.rate.parts)
    }
  }
}
