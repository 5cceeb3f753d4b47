# Reviews

## 2027-01-08, at 625a2b9 (after `handover_days`)

**No bug found.**

### What I tried
- A separate model, written for this review, on 6,000 random rulebooks and records. They were full of handovers, same-day changes of ship, splits, yard stays, missing leaves, lapsed certificates and month ends. It agreed with the whole output of `status`, `offer` and `plan`, with which contracts and plans are refused, and with each day's reason and each route's sum in `explain`.
- The 24 given cases, which all pass.
- Odd input: rates, dates and `handover_days` in many spellings, the largest whole numbers, the years 0000 and 9999, nulls, repeated and misspelled fields, and control characters in names. Files that were empty, cut short, doubled, piped or linked. Each was read rightly or refused, and none panicked.
- The library, from a caller of my own: README.md's sample, one contract twice, and saving a plan's `at_end` as JSON and reading it back.
- Size: `status` and `explain` take about 4 s on a million events. For `plan`, see 6 below.

### For the owner to decide
README.md or NOTES.md allows each of the first five, but they could hurt a user, and no report warns of them. Today is 2027-01-08, and the route has one credit, for any day at sea. In 2 and 3 it has `handover_days` of 3.

1. **A stray space in a ship's name turns yard days into sea days.** Join "Aurora" on 2026-01-01, with a yard stay from 01-11 to 04-30. Leave on 01-20, rejoin "Aurora " or "MV Aurora" on 01-21, and leave on 04-30. That earns 110 days, and 10 were at sea. You've accepted this limit before. Should names that differ only in spaces be refused?
2. **Two ships with one name share a handover.** Serve in "Aurora" (500 GT) from 2026-01-01 to 01-31, and in another "Aurora" (52,000 GT) from 02-01 to 03-03. That earns 59 days, where two names would earn 56. Should a change of tonnage start a new voyage?
3. **Whether rejoining starts a handover was a programmer's choice.** The ticket doesn't say. Serve in one ship from 2026-01-01 to 01-31, and from 02-01 to 03-04: that's one handover, and 60 days. So a rotation with no days off has just one, too. But add a one-day job in another ship on 01-31, and the total *falls* to 57. Is that what the requirements mean?
4. **The order of one day's events can move months of yard time.** Join A on 2026-01-01, change to B on 02-01 and leave on 04-30, with B in the yard from 02-01 to 04-30. That earns 32 days if the stay is listed after B's `join`, and 120 if it's listed before A's `leave`. You've settled this rule. Should a stay be able to name its ship, so that a slip is refused?
5. **A planned split can get a contract refused, despite rule 5.** Join A on 2026-12-01, with no leave. A contract in B from 2027-01-08 is accepted. Add a leave on 01-08 and a rejoining on 01-09, and it's refused. Likewise, a plan refuses a day in B on 2027-02-28 during one posting in A from 02-01 to 04-25, but accepts it if that posting is three tours of 28 days with no days off, as you've settled. Should rule 5 name these exceptions?
6. **A plan's time grows with its tours times its events.** On a short record, 500 tours take 0.1 s, 2,500 take 2 s and 10,000 take 37 s. On a record of 10,000 one-day voyages, 500 tours take 5 s and 2,500 take 21 s. Nothing limits the number of postings. Does anyone plan that many?

## 2027-01-08, at be1dd34 (where the review above didn't look)

**One bug, of time and memory.** I found no answer that the spec, README.md or NOTES.md rules out.

### Bug: a leave on 9999-12-31 makes a four-year plan take four minutes and 7 GB
An agency's export may well use that date for "still aboard", as this program does for "never expires", and the record is accepted.

**Input:** ten certificates, each issued five times, one voyage, and a plan until 2030-12-31 with five applications. Save this as make.py:

```python
import json, sys
names = [f"C{n}" for n in range(10)]
def route(name, months):
    return dict(name=f"{months} months", days=360, within_months=months, credits=[
        dict(name=f"{tons} GT", rate=rate, holding=name, min_days=least,
             service={"sea": {"min_gross_tonnage": tons}})
        for tons, rate, least in [(3000, 1, 90), (1600, "3/4", 0), (500, "2/3", 0), (1, "1/2", 30)]])
events = [dict(event="certificate", name=name, issued=f"{year}-01-01", expires=f"{year + 4}-12-31")
          for name in names for year in range(2003, 2024, 5)]
events += [dict(event="join", on="2026-11-03", ship="Aurora", gross_tonnage=24000, waters="ocean", rank="mate"),
           dict(event="leave", on=sys.argv[1])]
files = dict(
    rulebook=dict(ranks=["mate"], waters=["ocean"], certificates=[
        dict(name=name, seek=[route("C0", 60), route("C0", 120)], keep=[route(name, 60), route(name, 24)])
        for name in names]),
    record=dict(seafarer="Ana", events=events),
    plan=dict(until="2030-12-31", applications=[
        dict(certificate=name, not_before="2027-11-01", wait_days=30, valid_months=60) for name in names[:5]]))
for name, value in files.items(): json.dump(value, open(f"{name}.json", "w"))
```

```sh
python3 make.py 9999-12-31
tmp/main plan plan.json --rulebook rulebook.json --record record.json --today 2027-01-08
```

**Right answer:** the report in a few seconds at most, as the ticket for `plan` asked of a twenty-year plan under the sample rulebook. The report is the same, byte for byte, for each leave below, and so is that of `status`.

**What it did:**

| The leave | `plan` | `status` |
|-|-|-|
| 2030-12-31 | 0.2 s | 0.01 s |
| 2099-12-31 | 2.3 s, 52 MB | 0.2 s |
| 9999-12-31 | **258 s, 7.1 GB** | 18 s, 160 MB |

It depends on the rulebook's size: the sample files, with that leave and no postings, take 0.6 s and 340 MB. A date far in the past costs memory too. With a rulebook like the one above, one course mistyped as 0226 took a plan from 35 MB to 1.4 GB.

### What else I tried
- The command line: no `--today`, bad dates, missing, repeated and extra arguments, swapped files, a folder and a full disk. Files with a byte-order mark or CRLF, in Latin-1 or UTF-16, or nested a million deep. Names with Unicode line breaks.
- 3,273 changes to the sample files, with each field in turn dropped, mistyped or given an unknown neighbor, and each object's fields reversed. Each was rightly accepted, or refused with exit 1.
- 3,000 random records, each also split, shuffled and given other capitals. That changed no report of `status`, `offer` or `explain`. The lines of `explain` were in order, paid no day twice and added up to the total in `status`.
- The library: a rulebook, record, contract and plan each read back from their own JSON, and `after` and `at_end` can be asked further questions.
- A rulebook of 30 certificates, with a 25-year career and 120 tours. A plan takes 1 s with five applications, and 8 s with forty.

### For the owner to decide
README.md or NOTES.md allows each of these, but they could hurt a user. Today is 2027-01-08, and each route has one credit, for any day at sea.

1. **A yard stay that began before I joined goes to my last ship.** Serve in A from 2026-01-01 to 01-31, and in B from 02-01 to 04-30. Enter B's stay with its true dates, 01-25 to 04-30, after her `join`. `status` gives 113 days and "can be sought", though 31 were at sea. Unlike 4 above, no order of events mends it: the stay has to be dated from the day of joining, and README.md doesn't say so. Should a stay be able to name its ship?
2. **One forgotten `expires` outweighs every later issue.** List an issue of 2020-01-01 with no expiry, and a renewal that expired on 2025-12-31. It "can be kept (never expires)". Should a dated issue after one for life be refused?
3. **An offer doesn't mention a lapse that ends before the contract does.** A contract runs from 2027-02-01 to 08-31. The certificate that its days need expires on 03-31, and the record renews it on 08-01. The contract adds 90 of its 212 days and "doesn't close the gap" of 150, with no hint that renewing earlier would. Without that renewal, there is a warning. Should there be one here too?
4. **With a planned first issue, an offer's date can be one on which I don't qualify.** Seeking takes 150 days, keeping takes 30, and the record plans the issue for 2027-08-01. That same contract "closes the gap, from 2027-03-02", but `plan` says that it can't be sought until 06-30. You've kept this verdict, with a line under it about the issue. Should the date be no earlier than the issue?
