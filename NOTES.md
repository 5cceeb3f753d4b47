# Notes

## Open questions about the spec
- **What is a part day?** We take it to be a day credited at a rate below 1, such as 2/3. The record has dates and no hours, so the days of joining and of leaving are both whole days aboard.
- **May a rate be above 1?** Some flag states credit a 12-hour day as a day and a half. We refuse that, since a day "counts at most once".
- **May one day serve two certificates?** We take it that it may, and counts at most once toward each.
- **Does service count while the lower certificate has lapsed?** The spec only says "from the day that certificate was held". We take the stricter reading: it doesn't.
- **Can an expired certificate be kept?** We judge it by the requirements for keeping it, and say that it has expired.

## Rules that must always hold
1. A calendar day counts at most once toward a certificate, however many entries cover it.
2. Each day earns the best rate that the requirements give for what I did that day, and nothing if they give none.
3. Service that needs a lower certificate counts only on days when I held it.
4. Service that has grown too old, or that I haven't served yet, doesn't count.
5. Part days are totaled before any rounding, so splitting a voyage changes nothing.
6. I'm told that I qualify exactly when I meet the requirements.
7. A contract is said to close the gap only if I'd qualify on its last day with it, and wouldn't without it.
