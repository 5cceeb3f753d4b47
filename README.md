# Sea Time Toward Promotion

Seafarers earn and keep their certificates by serving time at sea, but only certain time counts. This program adds up the time that does. It shows which certificates you can seek or keep, whether an offered contract would close the gap, and where several contracts would lead. It's a library, with a small command that drives it.

It reads two files from a crewing agency. The **rulebook** lists the certificates, and the **routes** by which you can qualify for each, such as 360 days at sea in the last five years. The **record** lists one seafarer's voyages, promotions, shipyard stays, courses and certificates.

## An example

Run this from the project's top folder. It builds the command, and asks where the seafarer in samples/ stands. The sample requirements are made up, and aren't any flag state's.

```sh
stet build
seatime() { tmp/main "$@" --rulebook samples/rulebook.json --record samples/record.json --today 2027-01-08; }
seatime status
```

After the build's messages, it prints this:

```text
Ana Reyes, on 2027-01-08

Officer of the Watch: can be kept (expires 2027-12-31)
  a year in the last five: 478 of 360 days, enough
  three months in the last six: 84 of 90 days, 6 short
    days too old to count: 394

Chief Mate: can't be sought
  watchkeeping: 422 1/2 of 540 days, 118 short
    including large ocean ships: 264 of 360 days, 96 short
```

Ana can keep the certificate that she has, since one of its two routes is enough. She's 118 days short of Chief Mate. Her total isn't a whole number, because some days earn less than the full rate. Now she's offered seven months aboard Polaris:

```sh
seatime offer samples/contract.json
```

```text
Ana Reyes, as second mate of Polaris, 2027-02-01 to 2027-08-31
The totals are for the contract's last day.

Officer of the Watch: qualifies without the contract
  a year in the last five: 616 of 360 days, enough
    days too old to count: 60
    days added by the contract: 198
  three months in the last six: 170 of 90 days, enough
    days too old to count: 506
    days added by the contract: 170

Chief Mate: the contract closes the gap, from 2027-08-04
  watchkeeping: 567 1/2 of 540 days, enough
    including large ocean ships: 402 of 360 days, enough
    days too old to count: 60
    days added by the contract: 205
```

## What's proved, in short

The compiler proves the counting, for every rulebook and record that's accepted. A day counts at most once, at its best rate, and only while any certificate that it needs is valid. Totals are exact, and you're told that you qualify exactly when you meet the requirements. The totals in an offer or a plan are those that `status` will give once the service is in your record.

Reading the files, wording the reports and all of `explain` are only tested. No proof rules out a panic or running out of memory. [The last section](#whats-proved-in-detail) has the detail.

## The commands

| Command | What it shows |
|-|-|
| `seatime status` | Which certificates can be kept or sought |
| `seatime offer samples/contract.json` | Whether a contract would close the gap, and when |
| `seatime plan samples/plan.json` | Where several contracts lead, and when to apply |
| `seatime explain "Chief Mate"` | What each stretch of service earned, or why it earned nothing |

It exits with 0 whatever the answer is, with 1 if it refuses what a file says or a certificate's name, and with 2 for a wrong command line or a file that can't be read.

## The files

All four are JSON, and samples/ has one of each. Every range of dates or tonnages includes both of its ends. An unknown field is refused, and so is a rank, waters, course or certificate that the rulebook doesn't list.

**The rulebook** lists the `ranks`, `waters`, `courses` and `certificates`. A certificate has routes to `seek` it and routes to `keep` it. Any one route is enough, and an empty list asks for nothing. From the day of an issue with no expiry, a certificate has no routes for keeping it.

| A route has | |
|-|-|
| `name`, `days` | What it's called, and the total that it needs |
| `credits` | The kinds of service that it accepts |
| `within_months` | Optional. Older service is dropped |
| `prerequisites` | Optional. Certificates that have to be valid on the day of applying. To have service count only while one is held, give its credits `holding` too |

| A credit has | |
|-|-|
| `name`, `service` | The service is `{"training": [courses]}`, `{"sea": filter}` or `{"yard": filter}`. A filter may give `ranks`, `waters`, `min_gross_tonnage` and `max_gross_tonnage` |
| `rate` | Optional. The share of a day that a day earns, such as `"2/3"` or `0.75`, if it isn't 1 |
| `holding` | Optional. A day counts only if this certificate was valid on it |
| `min_days` | Optional. The total has to include this many days of this kind, at its rate. "360 days, at most 60 of them ashore" is a `min_days` of 300 at sea |
| `handover_days` | Optional, and 0 if left out. The credit pays nothing for this many days at the start of each voyage, toward the total or its `min_days`. It can't be negative, or above 0 for training |

**The record** has the `seafarer` and their `events`.

| `event` | Its fields |
|-|-|
| `join` | `on`, `ship`, `gross_tonnage`, `waters`, `rank` |
| `promotion` | `on`, `rank` |
| `waters` | `on`, `waters` |
| `yard` | `from`, `to`, and optionally `ship` |
| `leave` | `on` |
| `training` | `course`, `from`, `to` |
| `certificate` | `name`, `issued`, and `expires` unless it never does. A renewal is another such event |

**A contract** has a `ship`, `gross_tonnage`, `waters`, `rank`, `period` and any planned `yard_stays`. The period and each stay have a `from` and a `to`. The stays are that ship's own, and take no `ship`.

**A plan** runs from today through its `until`. It lists the `postings` that you mean to serve and the `applications` that you mean to make, and either list may be left out.

| A posting has | |
|-|-|
| `contract` | One tour, as `offer` reads it. It can't start before today |
| `rotation` | Optional. There are then `tours` tours in all (1 to 500), of equal length, with `days_off` whole days between them. Yard stays keep their dates and don't repeat |

| An application has | |
|-|-|
| `certificate` | It's made on the first day on which this can be sought, kept or renewed. List it again for each renewal |
| `not_before` | Optional. Give one for a renewal, or it's made as soon as the certificate can be kept, which may be today |
| `wait_days` | It's issued this many days later (1 or more), and counts from then, for the other applications too |
| `valid_months` | Optional. It expires the day before the same date this many months after its issue, or on that month's last day if it has no such date. Without this, it's for life |

## The finer rules

### Records

A **berth** is a ship with her tonnage, her waters and your rank. A **voyage** runs from joining a ship to leaving her. It goes on if you rejoin her that day or the next, with no other ship in between.

Events are taken in order of date, and those of one day in the order listed. Joining a ship without having left the last is refused. So is a promotion, a change of waters, a leave or the start of a yard stay while ashore.

If the last voyage has no leave, its days still count. It ends today, or on the day of its last event aboard if that is later, and each report's heading says so.

**An issue** with no `expires`, or with 9999-12-31, is for life. The record is refused if an issue of that certificate that does expire is dated later, even after today, since an `expires` has probably been forgotten. Two issues on one day are accepted.

**A yard stay** goes to the ship that you're aboard on its first day. Name her in `ship`: the record is then refused if the stay would go to another, and the name changes nothing else. An unnamed stay can't be checked. If a stay began before you joined her, date it from the day of joining. If you were still aboard your last ship on its true first day, it would go to that one, and its days would count as sea time.

If a stay starts on the day of changing ships, list it after the new ship's `join` if it's hers, and before the old ship's `leave` if it's that one's. Between the two it's refused.

**A ship** is known by her name, in the record and in a contract. Names that differ only in the case of the letters A to Z are one ship. Any other difference makes another ship, which doesn't share her yard stays: "MV Aurora" isn't "Aurora", a stray space counts, and "Åsa" isn't "åsa".

**A handover** starts on the day of joining, and is in calendar days: they pass at sea or in the yard, in any rank or waters, and whether or not they'd have counted. A promotion starts no new one, and nor does rejoining a ship on the day of leaving her or the next, since that's still one voyage. Another credit may pay for those days, and so may the old ship on the day of changing ships. What a handover takes away isn't among the "days too old to count". Where it's all that keeps a ship's days from being paid, `explain` says `3 days of handover`, however old they are.

### Offers

A contract has to fit between voyages, though it may share its first or last day with one. Its days are at sea, unless the contract or the record has that ship in the yard. One that starts before today is judged as if served from its start. The last line of the heading says so, in case a year was mistyped.

An offer judges each of the contract's days as `status` would that day, and its figures are for the last. If you'd qualify on that day without the contract, the verdict says so. Otherwise the contract closes the gap if you'd qualify then with it. The date given is the earliest in the contract from which you'd qualify on every day until it ends. "Qualifies, but not when the contract ends" gives the last unbroken run of such days, and "doesn't close the gap" means that there are none.

If the record plans a certificate's first issue after today and by the contract's last day, the routes for seeking it apply until that issue. The figures are then those for keeping it, and a line under the verdict says so. To see whether the contract earns the certificate, leave that issue out of the record.

Under each certificate, an offer has a line for each run of the contract's days on which it had been issued but wasn't valid, until a renewal that comes by the last day. A lapse that lasts through the last day gets "It isn't valid after" instead.

### Plans

For each certificate, `plan` gives the runs of days on which `status` would say the same, and then its applications. samples/plan.json has six tours of 90 days on and 90 off, and `seatime plan samples/plan.json` prints this:

```text
Ana Reyes, from 2027-01-08 to 2030-12-31

Officer of the Watch
  2027-01-08 to 2030-12-31: can be kept
  apply on 2027-10-01: issued 2027-10-31, expires 2032-10-30

Chief Mate
  2027-01-08 to 2027-10-25: can't be sought
  2027-10-26 to 2027-11-24: can be sought
  2027-11-25 to 2029-10-16: can't be kept
    on 2027-11-25:
      a year in the last five: 0 of 360 days, 360 short
  2029-10-17 to 2030-12-31: can be kept
  apply on 2027-10-26: issued 2027-11-25, expires 2032-11-24
```

A "can't" run has figures for its first day if it follows a "can" run, and for its last day if that is `until`. To see when the chance to apply would end, leave the application out.

A plan is refused if `offer` would refuse one of its tours, given the tours before it, if its issues would make a record that's refused, even after `until`, if `until` is before today, or if a date would pass 9999-12-31.

A voyage with no leave doesn't run on through a plan, but ends on the day that the heading gives. To stay aboard, add a posting in the same ship and berth, from that day until you'd leave. The day that the two share counts once, and a yard stay that she's in goes on.

## The library

It's in src/sea_time/, and uses no files or clock. Start from a `Dossier`, as this module in src/ would:

```stet
import ./sea_time/contracts { Contract }
import ./sea_time/dates { Day }
import ./sea_time/dossiers { Dossier }
import ./sea_time/records { Record }
import ./sea_time/requirements { Rulebook }

pub fn is_worth_signing(rulebook: Rulebook, record: Record, offer: Contract, today: Day) -> Bool {
  dossier = Dossier(rulebook, record, today)
  dossier.try_offer(offer).any(outlook => outlook.verdict is :closes_gap(_))
}
```

`Contract` can be imported from ./sea_time/offers too. `dossier.after(offer)` gives the dossier as it would stand on the contract's last day, with the contract written into the record.

`dossier.try_plan(plan)` gives a `Forecast`. Its `timelines` have each certificate's runs and their figures, in the rulebook's order. Its `filings` have each application's day and issue, as listed, or none for one that's never made. `at_end` is the dossier as of `until`, with the tours, the issues and any missing leave in its record.

These give the facts behind the reports' cautions:

- `dossier.open_voyage()` gives the ship of a voyage that has no leave, and the day on which it's taken to end.
- Each outlook's `lapses` are the runs of the contract's days on which its certificate isn't valid, until a renewal that comes by the last day.
- `dossier.is_backdated(offer)` says whether the contract starts before today.
- `dossier.planned_issue(certificate, offer)` gives the day of a first issue that makes the offer about keeping that certificate. It takes one of `dossier.rulebook.certificates`, which are in the same order as the outlooks.

## What's proved, in detail

The proofs cover the answers of a `Dossier`'s `status`, `try_offer`, `try_plan`, `open_voyage` and `planned_issue`. In src/sea_time/, each claim is on its function or in a proved_*.stet file, and the lemmas behind them are in proofs/.

**From events to days**

- Each day has just the berths, yard time, courses and certificates that the record gives it, and each voyage starts on the right day. src/sea_time/diaries.stet spells that out.
- Once the rulebook is accepted, a record is refused exactly when it joins a ship while aboard, needs one while ashore, has a yard stay that names the wrong ship, has an issue that expires dated later than one for life, or has a name that the rulebook doesn't list.
- A day counts as spent in the yard only if a stay has that day, and names that ship or none.
- `open_voyage` gives a voyage exactly when the last one has no leave, with its ship and the end date that the totals use.
- Splitting a voyage in the record, by leaving and rejoining the same berth that day or the next, changes no total and no answer to whether you qualify. Nor does it change whether the events fit together, or leave room for a contract. The exception is a voyage with no leave: a split that's planned beyond its end makes it longer.
- Changing the capitals A to Z in a ship's name changes none of those things either.

**From days to totals**

- A credit accepts just the ranks, tonnages, waters or courses that it lists. One that needs a certificate earns only on days when that was valid.
- A credit pays nothing for a voyage's handover, though it may still pay for the old ship on the day of changing ships. On every other day it pays just as it would with no handover. A `handover_days` of 0 takes nothing away.
- A day earns the best rate among the credits that accept it, once, and nothing if none does.
- More service never lowers a total, as long as the other days keep their berths, yard time and handovers. Adding a voyage can change those, and so can lower it: a day in another ship, between leaving one and rejoining her, starts a new handover.
- A route counts just the days that are within its months, through the day asked about.
- Totals, the days toward each minimum and the days too old to count are exact sums. A gap is the fewest full days that would close it. The missing prerequisites are just those that aren't valid on the day.
- You qualify exactly when you meet some route's total, minimums and prerequisites, or there are no routes to meet.
- A certificate is called held exactly when it's valid on the day, and its expiry is the latest of any issue so far. The library marks it as short at that expiry exactly when you wouldn't qualify then.
- A certificate is said never to expire only if it has an issue for life, and no later one that expires, even in a plan. From the day of that issue, it can always be kept, and no route is asked of it.

**Offers**

- A contract is accepted exactly when it fits between voyages, and the rulebook lists its rank and waters. Writing it into the record changes nothing else, but that a voyage with no leave is given one.
- A contract changes no day before it. Apart from its first and last, its days are spent in its berth alone, at sea or in the yard as described above.
- The verdict, its dates and the lapses are just as described above. With the contract in the record, `status` gives the same figures on its last day, and says that you qualify on each day within those dates.
- `planned_issue` gives the day of the first issue exactly when that's after today, and by the contract's last day.

**Plans that are accepted**

- A posting has just its number of tours, of one berth and length, with its days off between them. Only the first lists the yard stays.
- The planned record is the present one with any missing leave, the tours and the applications' issues. Each tour goes in between voyages, as a contract does, and none starts before today.
- Each day from today through `until` is in one run, and a run ends only with the plan or where the answer changes. On each day it says what `status` says for the planned record. It has figures for just the days described above, and they're the ones that `status` gives.
- An application is made on the first allowed day on which you qualify by the planned record, and is left unmade only if there's no such day. Its issue and expiry are on the dates described above.
- An issue changes no total, and no answer to whether you qualify, on any day before it.

**These are only tested**

- Reading the files, with their rates and handovers, and checking the names within a rulebook.
- That a split or a change of capitals leaves an offer's verdict and dates alone, and the lines of `explain`.
- That naming a yard stay's own ship changes nothing.
- That a split doesn't change the voyage that a refusal names, and that capitals don't change how events are put in order.
- Which plans are refused, and gathering all the postings' tours in order of first day.
- Whether a one-day contract goes before or after another voyage of that same day.
- The days that a contract adds, and whether it starts before today.
- That a record's far-off dates, such as a leave on 9999-12-31, take about the time that near ones do.
- The lines of `explain`, what a refusal says, and each report's wording and warnings.

The tests also generate records. They compare totals and verdicts with a slow model, and each offer with `status` on a record that the test has written the contract into itself. They compare each plan's whole report with one that's pieced together from `status`, a day at a time.

The command's tests are in src/command/, by subject, and the library's are beside its modules. The scripts in test/ run the built program on the largest inputs. `stet prove --thorough` checks the proofs, and `stet test --thorough --scripts` runs all the tests.
