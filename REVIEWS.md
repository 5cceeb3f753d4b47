# Reviews

## 2027-01-08, at 625a2b9 (after `handover_days`)

**No bug found.**

### What I tried
- A separate model, written for this review, on 6,000 random rulebooks and records. They were full of handovers, same-day changes of ship, splits, yard stays, missing leaves, lapsed certificates and month ends. It agreed with the whole output of `status`, `offer` and `plan`, with which contracts and plans are refused, and with each day's reason and each route's sum in `explain`.
- The 24 given cases, which all pass.
- Odd input: rates, dates and `handover_days` in many spellings, the largest whole numbers, the years 0000 and 9999, nulls, repeated and misspelled fields, and control characters in names. Files that were empty, cut short, doubled, piped or linked. Each was read rightly or refused, and none panicked.
- The library, from a caller of my own: README.md's sample, one contract twice, and saving a plan's `at_end` as JSON and reading it back.
- Size: `status` and `explain` take about 4 s on a million events. For `plan`, see 6 below.

### For the owner to decide
README.md or NOTES.md allows each of the first five, but they could hurt a user, and no report warns of them. Today is 2027-01-08, and the route has one credit, for any day at sea. In 2 and 3 it has `handover_days` of 3.

1. **A stray space in a ship's name turns yard days into sea days.** Join "Aurora" on 2026-01-01, with a yard stay from 01-11 to 04-30. Leave on 01-20, rejoin "Aurora " or "MV Aurora" on 01-21, and leave on 04-30. That earns 110 days, and 10 were at sea. You've accepted this limit before. Should names that differ only in spaces be refused?
2. **Two ships with one name share a handover.** Serve in "Aurora" (500 GT) from 2026-01-01 to 01-31, and in another "Aurora" (52,000 GT) from 02-01 to 03-03. That earns 59 days, where two names would earn 56. Should a change of tonnage start a new voyage?
3. **Whether rejoining starts a handover was a programmer's choice.** The ticket doesn't say. Serve in one ship from 2026-01-01 to 01-31, and from 02-01 to 03-04: that's one handover, and 60 days. So a rotation with no days off has just one, too. But add a one-day job in another ship on 01-31, and the total *falls* to 57. Is that what the requirements mean?
4. **The order of one day's events can move months of yard time.** Join A on 2026-01-01, change to B on 02-01 and leave on 04-30, with B in the yard from 02-01 to 04-30. That earns 32 days if the stay is listed after B's `join`, and 120 if it's listed before A's `leave`. You've settled this rule. Should a stay be able to name its ship, so that a slip is refused?
5. **A planned split can get a contract refused, despite rule 5.** Join A on 2026-12-01, with no leave. A contract in B from 2027-01-08 is accepted. Add a leave on 01-08 and a rejoining on 01-09, and it's refused. Likewise, a plan refuses a day in B on 2027-02-28 during one posting in A from 02-01 to 04-25, but accepts it if that posting is three tours of 28 days with no days off, as you've settled. Should rule 5 name these exceptions?
6. **A plan's time grows with its tours times its events.** On a short record, 500 tours take 0.1 s, 2,500 take 2 s and 10,000 take 37 s. On a record of 10,000 one-day voyages, 500 tours take 5 s and 2,500 take 21 s. Nothing limits the number of postings. Does anyone plan that many?
