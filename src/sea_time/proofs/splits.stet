// The lemmas behind proved_splits.stet.
part of proved_splits

proof fn splitting_changes_no_page(at: Int, whole: [Event], split: [Event], day: Day) {
  require is_split_at(at, whole, split), is_log(split), is_consistent(whole)
  claim page_for(split, day) == page_for(whole, day)

  if split[at].day() <= day { page_has_latest_berth(whole[..at], day) }
  same_sequel_gives_same_page(split[..at + 2], whole[..at], whole[at..], day)
}

proof fn splitting_moves_no_stay(at: Int, whole: [Event], split: [Event]) {
  require is_split_at(at, whole, split)
  claim (every i, event in split { names_right_ship(event, split[..i]) })
    == every i, event in whole { names_right_ship(event, whole[..i]) }

  prove every i in at..whole.size {
    names_right_ship(split[i + 2], split[..i + 2]) == names_right_ship(whole[i], whole[..i])
  } by {
    same_sequel_gives_same_berth(split[..at + 2], whole[..at], whole[at..i])
  }
}
