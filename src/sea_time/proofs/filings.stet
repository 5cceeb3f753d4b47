// Making one more filing adds only an issue that's still to come.
part of filings

proof fn a_filing_adds_only_its_issue(
  career: Career,
  before: Career,
  earlier: [Filing?],
  after: Career,
  filings: [Filing?],
  at: Size,
  day: Day,
) {
  require is_with_issues(before, career, earlier), is_with_issues(after, career, filings)
  require at < filings.size, filings.size == earlier.size
  require every i in 0..filings.size { i == at or filings[i] == earlier[i] }
  require earlier[at] is none, filings[at] is some(made) and made.issue.issued > day
  claim is_same_through(day, before, after)
}
