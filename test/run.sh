#!/bin/sh
# Runs the built program, $PROGRAM, on the samples and on records far longer than any career.
set -eu

samples=$(dirname "$0")/../samples

seatime() {
  "$PROGRAM" "$@" --rulebook "$samples/rulebook.json"
}

expect_text() {
  grep -qF -- "$2" "$1" || { echo "expected '$2' in $1, but got: $(head -n 40 "$1")"; exit 1; }
}

# Prints a record of unbroken coastal service from the year 1: DAYS days, in voyages of LENGTH.
# The certificate expires on EXPIRY, if that's given, and so has routes for keeping it.
make_record() {
  python3 - "$@" <<'END'
import datetime, json, sys

days, length = map(int, sys.argv[1:3])
def date(number): return datetime.date.fromordinal(number).isoformat()

events = [dict(event="certificate", name="Officer of the Watch", issued=date(1))]
if len(sys.argv) > 3: events[0]["expires"] = sys.argv[3]
for first in range(1, days + 1, length):
    events.append(dict(event="join", on=date(first), ship="Dutchman", gross_tonnage=900,
                       waters="coastal", rank="third mate"))
    events.append(dict(event="leave", on=date(first + length - 1)))
print(json.dumps(dict(seafarer="Van der Decken", events=events)))
END
}

seatime offer "$samples/contract.json" --record "$samples/record.json" --today 2027-01-08 > out
expect_text out "Chief Mate: the contract closes the gap, from 2027-08-04"

# A voyage at the rate of 2/3, whole and then cut into single days.
make_record 100000 100000 9999-12-30 > whole.json
make_record 100000 1 9999-12-30 > split.json
for name in whole split; do
  seatime status --record $name.json --today 0274-12-31 > $name.out
  seatime explain "Chief Mate" --record $name.json --today 0274-12-31 >> $name.out
done
expect_text whole.out "watchkeeping: 1166 2/3 of 540 days"
diff whole.out split.out

# A one-day contract in the middle of that voyage is refused, and one after it is judged the same.
sed 's/2027-0[0-9]-[0-9]*/0100-01-01/g' "$samples/contract.json" > middle.json
sed 's/2027-/0275-/g' "$samples/contract.json" > later.json
for name in whole split; do
  status=0
  seatime offer middle.json --record $name.json --today 0274-12-31 2> $name.out || status=$?
  [ $status = 1 ] || { echo "expected exit code 1, but got $status"; exit 1; }
  seatime offer later.json --record $name.json --today 0274-12-31 >> $name.out
done
expect_text whole.out "overlaps service aboard Dutchman, 0001-01-01 to 0274-10-16"
expect_text whole.out "days added by the contract: 205"
diff whole.out split.out

# A voyage, and then a contract, that last until the calendar ends.
make_record 3652059 3652059 9999-12-30 > longest.json
seatime status --record longest.json --today 9999-12-31 > out
expect_text out "days too old to count: 3650233"

make_record 1 1 > shortest.json
sed 's/2027-02-01/0001-01-02/; s/2027-08-31/9999-12-31/' "$samples/contract.json" > contract.json
seatime offer contract.json --record shortest.json > out
expect_text out "Chief Mate: the contract closes the gap, from 0002-06-25"
