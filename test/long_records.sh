#!/bin/sh
# Runs the built program on records and contracts far longer than any career.
. "$(dirname "$0")/helpers.sh"

rulebook=$samples/rulebook.json

compare_whole_and_split
expect_text whole.out "watchkeeping: 1166 2/3 of 540 days"

# A one-day contract in the middle of that voyage is refused, and one after it is judged the same.
sed 's/2027-0[0-9]-[0-9]*/0100-01-01/g' "$samples/contract.json" > middle.json
sed 's/2027-/0275-/g' "$samples/contract.json" > later.json
for name in whole split; do
  status=0
  seatime offer middle.json --record $name.json --today 0274-12-31 2> $name.out || status=$?
  [ $status = 1 ] || { echo "expected exit code 1, but got $status"; exit 1; }
  seatime offer later.json --record $name.json --today 0274-12-31 >> $name.out
done
expect_text whole.out "overlaps service aboard Dutchman, 0001-01-01 to 0274-10-16"
expect_text whole.out "days added by the contract: 205"
diff whole.out split.out

status_after_longest_voyage > out
expect_text out "days too old to count: 3650233"

offer_of_longest_contract > out
expect_text out "Chief Mate: the contract closes the gap, from 0002-06-25"
