# Notes

## Open questions about the spec
None.

## Rules that must always hold
1. A calendar day counts at most once in a certificate's total, however many entries cover it.
2. Each day earns the best rate that the requirements give for what I did that day, and nothing if they give none.
3. Service that needs a lower certificate counts only on days when I held it, and it hadn't lapsed.
4. Service that has grown too old, or that I haven't served yet, doesn't count.
5. Part days are totaled before any rounding, so splitting a voyage changes nothing, not even whether a contract is refused. There are two exceptions:
   - A planned split can lengthen a voyage that has no leave, as one does that leaves today and rejoins tomorrow.
   - A plan may put another ship between two tours with no days off, though `offer` refuses that once both are in the record.
6. I'm told that I qualify exactly when I meet the requirements.
7. An offer agrees with `status`, once the contract is in my record as served: on the figures for its last day, and on each day that its verdict says I'd qualify. It's said to close the gap only if I'd qualify on that last day with it, and wouldn't without it.
8. Changing the capitals in a ship's name changes no total, verdict or refusal.
9. I'm told that a voyage has no leave exactly when it has none, with the end date that the figures use.
10. A certificate that I hold for life can always be kept, and I'm never told that one never expires when a later issue of it does.
11. On every day, a plan says what `status` will say that day, once its tours, its issues and any missing leave are in my record.
12. I'm told to apply on the first allowed day on which I qualify, and a planned certificate counts for nothing before its issue.
13. A credit never pays for a day of its handover, and pays for every later day just as it would with none.
14. A yard stay that names a ship never counts as another ship's.

## Other rules
These are the ones that neither SPEC.md nor README.md gives.

### Counting days
- A part day is a day credited at a rate below 1, such as 2/3. The record has dates and no hours, so the days of joining and of leaving are both whole days aboard.
- A rate is refused if it's above 1, even for a 12-hour day, or if it can't be held exactly, such as 1/17. It's never rounded. Any denominator up to 16 works, and so do 24 and four decimal places.
- One day may serve two certificates, or meet two minimums. So a 10-day course taken at sea meets both a minimum of 10 days at sea and one of 10 in training.
- The day of a promotion or a change of waters belongs to the new rank or waters, and so does the day of leaving and rejoining one ship. That holds even if they earn less, so a contract can add -1 days. The day of changing ships earns the better of the two.
- A day in the yard isn't a day at sea. A yard stay goes on if the seafarer rejoins that ship before it ends, even on a later tour of a rotation.
- Training may overlap anything.
- By rule 5, a contract or a tour that carries on a voyage starts no new handover, in any berth. A visit to another ship in between ends the voyage, even if it's all on one day.
- The 12 months that end on 2027-01-08 start on 2026-01-09. If the earlier month has no such date, they start on the first of the next.
- Events dated after today don't change today's totals, but an offer, a plan and the warning about expiry assume that they happen.

### Reports and refusals
- Totals print as exact fractions.
- An expired certificate is judged by the routes for keeping it, and is said to have expired.
- A certificate that can be kept gets a warning if, as the record stands, no route will be met on the day it expires. That may be for lack of service or of a prerequisite, even one that is valid today. The day is the expiry of the present issue, whatever renewal is planned, but there's no warning if an issue for life is planned by then. A plan prints no such warnings.
- `explain` judges a handover by that ship's days alone. It says "of handover" even if the old ship or a course pays for the day, or another credit lacks only a certificate. If another credit would pay for that ship's day but for its age, it's "too old to count".
- An offer's heading spells the ship as the contract does. Elsewhere a report or a refusal may use any of the spellings given.
- If several issues expire after one for life, the refusal names the earliest, and that certificate's first issue for life.
- If a contract overlaps a voyage, the refusal gives the whole voyage's dates, however that is split.

### Offers
- A contract's yard stay has to start during the contract, and so a rotation's during its first tour.
- A one-day contract comes after any voyage that ends on its day, and before one that goes on.
- An offer ends a voyage with no leave on the day that `status` does, both with the contract and without it.
- An offer gives a lapse whether or not any credit needs that certificate, and even if it lapses again by the last day. One that began earlier is given from the contract's first day.
- An offer assumes no new certificate or renewal that the record doesn't have.

### Plans
- Tours are written into the record in order of first day, ties as listed. Each is checked, even if it starts after `until`.
- A tour that starts before today is refused for that, even if it also overlaps a voyage.
- An application may use another's issue however the two are listed. It doesn't wait for another of the same certificate, so two may be made on one day.
- An application that's never made has no dates, so it isn't refused for one past 9999-12-31.
- A planned issue that would expire on 9999-12-31 "never expires".
- A run goes on through a renewal, or an issue for life, if the certificate can still be kept.
