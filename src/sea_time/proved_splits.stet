// Splitting a voyage in the record, with a leave and a join, changes nothing.
part proofs/splits

import ./contracts { fits_at, has_room }
import ./dates { Day, Period }
import ./diaries {
  berth_of, has_same_papers, is_ashore, is_consistent, is_log, latest_berth, names_right_ship,
  page_for,
}
import ./dossiers { Dossier }
import ./ledgers { total_worth }
import ./proofs/logs {
  page_has_latest_berth, same_sequel_gives_same_berth, same_sequel_gives_same_page,
}
import ./proofs/same_days {
  same_days_give_same_answer, same_days_give_same_total, same_pages_give_same_days,
}
import ./records { Event, log_of }
import ./requirements { Certificate, Credit }
import ./standings { qualifies_for }

// Whether `split` is `whole`, except that at this position the seafarer leaves, and rejoins in the
// same berth that day or the next.
pub spec fn is_split_at(at: Int, whole: [Event], split: [Event]) -> Bool {
  0 < at < whole.size
    and not is_ashore(whole, at)
    and split.size == whole.size + 2
    and split == whole[..at] + [split[at], split[at + 1]] + whole[at..]
    and split[at] is :leave(leave)
    and split[at + 1] is :join(join)
    and 0 <= Int(join.on) - Int(leave.on) <= 1
    and latest_berth(whole[..at]) == berth_of(join)
}

// A split record is accepted just if the whole one is.
pub proof fn splitting_changes_no_refusal(at: Int, whole: [Event], split: [Event]) {
  require is_split_at(at, whole, split)
  claim is_consistent(split) == is_consistent(whole)

  splitting_moves_no_stay(at, whole, split)
}

// Two dossiers that differ only by a split have the same totals, and the same yes or no, on any
// day.
pub proof fn splitting_changes_no_answer(
  at: Int,
  whole: Dossier,
  split: Dossier,
  credits: [Credit],
  start: Int,
  end: Int,
  certificate: Certificate,
  day: Day,
) {
  spec whole_log = log_of(whole.events, whole.today)
  spec split_log = log_of(split.events, split.today)

  require is_split_at(at, whole_log, split_log), has_same_papers(whole.events, split.events)

  claim total_worth(credits, split.career, start, end)
    == total_worth(credits, whole.career, start, end)
  claim qualifies_for(certificate, split.career, day)
    == qualifies_for(certificate, whole.career, day)

  prove every other: Day { page_for(split_log, other) == page_for(whole_log, other) } by {
    splitting_changes_no_page(at, whole_log, split_log, other)
  }

  same_pages_give_same_days(
    split.career, split.events, split_log, whole.career, whole.events, whole_log,
  )
  same_days_give_same_total(split.career, whole.career, credits, start, end)
  same_days_give_same_answer(split.career, whole.career, certificate, day)
}

// A split neither makes room for a contract nor takes it away.
pub proof fn splitting_changes_no_clash(at: Int, whole: [Event], split: [Event], contract: Period) {
  require is_split_at(at, whole, split)
  claim has_room(split, contract) == has_room(whole, contract)

  // Up to the split the logs are the same, and after it each position has moved on by two.
  prove every i in at + 1..=whole.size {
    fits_at(split, i + 2, contract) == fits_at(whole, i, contract)
  } by {
    same_sequel_gives_same_berth(split[..at + 2], whole[..at], whole[at..i])
  }
}
