#!/bin/sh
# Runs the built program, $PROGRAM, on the samples and on records far longer than any career.
set -eu

samples=$(dirname "$0")/../samples
rulebook=$samples/rulebook.json

seatime() {
  "$PROGRAM" "$@" --rulebook "$rulebook"
}

expect_text() {
  grep -qF -- "$2" "$1" || { echo "expected '$2' in $1, but got: $(head -n 40 "$1")"; exit 1; }
}

# Prints a record of unbroken coastal service from the year 1: DAYS days, in voyages of LENGTH.
# The certificate expires on EXPIRY, if that's given, and so has routes for keeping it.
make_record() {
  python3 - "$@" <<'END'
import datetime, json, sys

days, length = map(int, sys.argv[1:3])
def date(number): return datetime.date.fromordinal(number).isoformat()

events = [dict(event="certificate", name="Officer of the Watch", issued=date(1))]
if len(sys.argv) > 3: events[0]["expires"] = sys.argv[3]
for first in range(1, days + 1, length):
    events.append(dict(event="join", on=date(first), ship="Dutchman", gross_tonnage=900,
                       waters="coastal", rank="third mate"))
    events.append(dict(event="leave", on=date(first + length - 1)))
print(json.dumps(dict(seafarer="Van der Decken", events=events)))
END
}

seatime offer "$samples/contract.json" --record "$samples/record.json" --today 2027-01-08 > out
expect_text out "Chief Mate: the contract closes the gap, from 2027-08-04"

# A voyage at the rate of 2/3, whole and then cut into single days.
make_record 100000 100000 9999-12-30 > whole.json
make_record 100000 1 9999-12-30 > split.json
for name in whole split; do
  seatime status --record $name.json --today 0274-12-31 > $name.out
  seatime explain "Chief Mate" --record $name.json --today 0274-12-31 >> $name.out
done
expect_text whole.out "watchkeeping: 1166 2/3 of 540 days"
diff whole.out split.out

# A one-day contract in the middle of that voyage is refused, and one after it is judged the same.
sed 's/2027-0[0-9]-[0-9]*/0100-01-01/g' "$samples/contract.json" > middle.json
sed 's/2027-/0275-/g' "$samples/contract.json" > later.json
for name in whole split; do
  status=0
  seatime offer middle.json --record $name.json --today 0274-12-31 2> $name.out || status=$?
  [ $status = 1 ] || { echo "expected exit code 1, but got $status"; exit 1; }
  seatime offer later.json --record $name.json --today 0274-12-31 >> $name.out
done
expect_text whole.out "overlaps service aboard Dutchman, 0001-01-01 to 0274-10-16"
expect_text whole.out "days added by the contract: 205"
diff whole.out split.out

# A voyage, and then a contract, that last until the calendar ends.
make_record 3652059 3652059 9999-12-30 > longest.json
seatime status --record longest.json --today 9999-12-31 > out
expect_text out "days too old to count: 3650233"

make_record 1 1 > shortest.json
sed 's/2027-02-01/0001-01-02/; s/2027-08-31/9999-12-31/' "$samples/contract.json" > contract.json
seatime offer contract.json --record shortest.json > out
expect_text out "Chief Mate: the contract closes the gap, from 0002-06-25"

# Prints a plan until UNTIL, with TOURS tours of DAYS days on and as many off, and five applications.
make_plan() {
  python3 - "$@" <<'END'
import datetime, json, sys

until, tours, days = sys.argv[1], int(sys.argv[2]), int(sys.argv[3])
first = datetime.date(2027, 2, 1)
period = {"from": str(first), "to": str(first + datetime.timedelta(days - 1))}
contract = dict(ship="Polaris", gross_tonnage=52000, waters="ocean", rank="second mate", period=period)
applications = [dict(certificate="Officer of the Watch", not_before=f"{year}-10-01", wait_days=30,
                     valid_months=60) for year in (2027, 2032, 2037, 2042)]
applications.append(dict(certificate="Chief Mate", wait_days=30))
posting = dict(contract=contract, rotation=dict(tours=tours, days_off=days))
print(json.dumps(dict(until=until, postings=[posting], applications=applications)))
END
}

# Twenty years have to take a few seconds at most.
make_plan 2047-01-08 120 30 > plan.json
timeout 5 "$PROGRAM" plan plan.json --rulebook "$samples/rulebook.json" \
  --record "$samples/record.json" --today 2027-01-08 > out
expect_text out "2027-01-08 to 2047-01-08: can be kept"
expect_text out "apply on 2042-10-01: issued 2042-10-31, expires 2047-10-30"

# The most tours, until the calendar ends.
make_plan 9999-12-31 500 2900 > plan.json
seatime plan plan.json --record "$samples/record.json" --today 2027-01-08 > out
expect_text out "apply on 2027-07-28: issued 2027-08-27, never expires"
expect_text out "2027-08-27 to 9999-12-31: can be kept"

# With a handover of three days at sea, a voyage loses just those, however long or often split.
sed 's/"service": {"sea"/"handover_days": 3, &/' "$samples/rulebook.json" > handover.json
rulebook=handover.json
for name in whole split; do
  seatime status --record $name.json --today 0274-12-31 > $name.out
  seatime explain "Chief Mate" --record $name.json --today 0274-12-31 >> $name.out
done
expect_text whole.out "days too old to count: 65498"
expect_text whole.out "3 days of handover"
diff whole.out split.out

seatime status --record longest.json --today 9999-12-31 > out
expect_text out "days too old to count: 3650230"
seatime offer contract.json --record shortest.json > out
expect_text out "Chief Mate: the contract closes the gap, from 0002-06-28"
