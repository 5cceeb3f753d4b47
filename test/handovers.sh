#!/bin/sh
# With a handover of three days at sea, a voyage loses just those, however long or often split.
. "$(dirname "$0")/helpers.sh"

rulebook=handover.json
sed 's/"service": {"sea"/"handover_days": 3, &/' "$samples/rulebook.json" > $rulebook

compare_whole_and_split
expect_text whole.out "days too old to count: 65498"
expect_text whole.out "3 days of handover"

status_after_longest_voyage > out
expect_text out "days too old to count: 3650230"

offer_of_longest_contract > out
expect_text out "Chief Mate: the contract closes the gap, from 0002-06-28"
