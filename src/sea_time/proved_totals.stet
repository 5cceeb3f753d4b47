// What a seafarer can rely on of the totals. A Ledger is proved to give exactly `total_worth`.
import ./amounts { parts_per_day }
import ./careers { Career, Stretch }
import ./dates { covers }
import ./ledgers { total_worth }
import ./requirements { Credit }

// Nobody is credited with more days than the calendar days on which they served.
pub proof fn no_day_counts_twice(credits: [Credit], career: Career, start: Int, end: Int) {
  claim total_worth(credits, career, start, end)
    <= parts_per_day * range_list(start, end).count(day => served_on(career, day))
}

spec fn served_on(career: Career, day: Int) -> Bool {
  any stretch in career.stretches { covers(stretch.period, day) }
}

// Service that needs a certificate earns nothing before that was first issued.
pub proof fn nothing_counts_before_the_certificate(
  credits: [Credit],
  needed: Text,
  career: Career,
  start: Int,
  end: Int,
) {
  require every credit in credits { credit.holding == needed }
  require every holding in career.holdings {
    if holding.certificate == needed { end <= Int(holding.period.from) }
  }

  claim total_worth(credits, career, start, end) == 0
}

// Cutting a stretch in two changes no total, even if both pieces have the day of the cut.
// `splitting_changes_no_answer` is only about a leave and a join in a dossier's record. This also
// covers the other cuts that the fold makes, as at a promotion to the same rank or a yard stay
// within another, and any career that a caller builds for a Ledger.
pub proof fn cutting_a_stretch_changes_no_total(
  credits: [Credit],
  whole: Career,
  split: Career,
  at: Size,
  first: Stretch,
  second: Stretch,
  start: Int,
  end: Int,
) {
  require at < whole.stretches.size and is_split(whole.stretches[at], first, second)
  require split.stretches == whole.stretches[..at] + [first, second] + whole.stretches[at + 1..]
  require split.holdings == whole.holdings
  claim total_worth(credits, split, start, end) == total_worth(credits, whole, start, end)
}

spec fn is_split(whole: Stretch, first: Stretch, second: Stretch) -> Bool {
  first.activity == whole.activity
    and second.activity == whole.activity
    and first.joined == whole.joined
    and second.joined == whole.joined
    and first.period.from == whole.period.from
    and second.period.to == whole.period.to
    and 0 <= Int(second.period.from) - Int(first.period.to) <= 1
}

// Reporting more service, or another certificate, never lowers a total.
pub proof fn more_service_never_hurts(
  credits: [Credit],
  less: Career,
  more: Career,
  start: Int,
  end: Int,
) {
  require every stretch in less.stretches { more.stretches.has(stretch) }
  require every holding in less.holdings { more.holdings.has(holding) }
  claim total_worth(credits, less, start, end) <= total_worth(credits, more, start, end)
}
