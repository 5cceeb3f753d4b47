# Notes

## Open questions about the spec
None.

## Rules that must always hold
1. A calendar day counts at most once in a certificate's total, however many entries cover it.
2. Each day earns the best rate that the requirements give for what I did that day, and nothing if they give none.
3. Service that needs a lower certificate counts only on days when I held it.
4. Service that has grown too old, or that I haven't served yet, doesn't count.
5. Part days are totaled before any rounding, so splitting a voyage changes nothing, not even whether a contract is refused.
6. I'm told that I qualify exactly when I meet the requirements.
7. A contract is said to close the gap only if I'd qualify on its last day with it, and wouldn't without it. An offer gives the same figures as `status` will on that day, once the contract is in my record as served.
8. Changing the capitals in a ship's name changes no total, verdict or refusal.
9. I'm told that a voyage has no leave exactly when it has none, with the end date that the figures use.
10. A certificate that I hold for life can always be kept.
11. On every day, a plan says what `status` will say that day, once its tours, its issues and any missing leave are in my record.
12. I'm told to apply on the first allowed day on which I qualify, and a planned certificate counts for nothing before its issue.
13. A credit never pays for a day of its handover, and pays for every later day just as it would with none.
14. A rulebook with no `handover_days` gives the same answers as if there were no handovers.
15. A yard stay that names a ship never counts as another ship's.
16. I'm never told that a certificate never expires when a later issue of it does.
17. On each day that an offer's verdict says I'd qualify, `status` will say so too, once the contract is in my record.

## Other rules
- A part day is a day credited at a rate below 1, such as 2/3. The record has dates and no hours, so the days of joining and of leaving are both whole days aboard.
- One day may serve two certificates, and counts at most once toward each.
- One day may meet two minimums, though it counts once in the total. So a 10-day course taken at sea meets both a minimum of 10 days at sea and one of 10 in training.
- Service that needs a lower certificate doesn't count while that has lapsed.
- An expired certificate is judged by the routes for keeping it, and is said to have expired.
- Events are taken in order of date, and those of one day in the order listed.
- Joining a ship without having left the last is refused. So is a promotion, a change of waters, a leave or the start of a yard stay while ashore.
- A voyage with no leave runs through today, or through the day of its last event aboard if that is later, even a split that leaves today and rejoins tomorrow. An offer ends it there too, both with the contract and without it. So does a plan, even with no postings.
- Events dated after today are plans: they don't change today's totals, but an offer, a plan and the warning about expiry assume that they happen.
- The day of a promotion or a change of waters belongs to the new rank or waters, and so does the day of leaving and rejoining one ship. That holds even if they earn less, so a contract can add -1 days. The day of changing ships earns the better of the two.
- A day in the yard isn't a day at sea. A yard stay goes on if the seafarer rejoins that ship before it ends. One that starts on the day of changing ships goes by the order listed.
- An offer's heading spells the ship as the contract does. Elsewhere a report or a refusal may use any of the spellings given.
- Training may overlap anything.
- A handover belongs to a voyage, so by rule 5, rejoining a ship on the day of leaving her or the next starts no new one, in any berth. That goes for a contract or a tour too. Joining another ship in between does end the voyage, even on the same day.
- `explain` judges a handover by that ship's days alone. It says "of handover" even if the old ship or a course pays for the day, or another credit lacks only a certificate. If another credit would pay for that ship's day but for its age, it's "too old to count".
- A certificate that can be kept gets a warning if, as the record stands, no route will be met on the day it expires. That may be for lack of service or of a prerequisite, even one that is valid today. The day is the expiry of the present issue, whatever renewal is planned, but there's no warning if an issue for life is planned by then.
- An expiry of 9999-12-31, the calendar's last day, is the same as none. A planned issue that would expire then "never expires".
- If several issues expire after one for life, the refusal names the earliest, and that certificate's first issue for life.
- The 12 months that end on 2027-01-08 start on 2026-01-09. If the earlier month has no such date, they start on the first of the next.
- A rate above 1 is refused, even for a 12-hour day.
- A rate that can't be held exactly, such as 1/17, is refused and never rounded. Any denominator up to 16 works, and so do 24 and four decimal places.
- Totals print as exact fractions. A gap is in days at the full rate, rounded up.
- A contract is refused if it overlaps a voyage, unless one ends on the day that the other starts. Leaving a ship and rejoining her that day or the next doesn't end a voyage, and the refusal gives the whole voyage's dates.
- An offer is judged by writing the contract into the record. So its days are at sea apart from its own yard stays and those that the record has for that ship.
- A one-day contract comes after any voyage that ends on its day, and before one that goes on.
- An offer gives a lapse whether or not any credit needs that certificate, and even if it lapses again by the last day. One that began earlier is given from the contract's first day.
- An offer assumes no new certificate or renewal that the record doesn't have.
- A plan's tours are written into the record as an offer's contract is, in order of first day, ties as listed. Each is judged against the tours before it alone, and is checked even if it starts after `until`. So a plan may go to another ship between two tours with no days off, though `offer` refuses that once both are in the record.
- A tour that starts before today is refused for that, even if it also overlaps a voyage.
- A rotation's yard stays keep their dates and don't repeat. Each has to start during the first tour, and goes on into any later one that it reaches.
- A planned issue acts like one in the record, for the other applications too, however they're listed. An application doesn't wait for another of the same certificate, so two may be made on one day.
- A planned issue expires the day before the same date `valid_months` later, or on that month's last day if it has no such date.
- An application that's never made has no dates, so it isn't refused for one past 9999-12-31.
- A plan's run goes on through a renewal, or an issue for life, if the certificate can still be kept.
- A "can't" run shows figures for its first day if it directly follows a "can" run, and for its last day if that is `until`. A plan prints no expiry warnings.
