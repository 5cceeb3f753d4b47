#!/bin/sh
# Runs the built program on plans of many years and many tours.
. "$(dirname "$0")/helpers.sh"

rulebook=$samples/rulebook.json

# Prints a plan until UNTIL, with TOURS tours of DAYS days on and as many off, and five applications.
make_plan() {
  python3 - "$@" <<'END'
import datetime, json, sys

until, tours, days = sys.argv[1], int(sys.argv[2]), int(sys.argv[3])
first = datetime.date(2027, 2, 1)
period = {"from": str(first), "to": str(first + datetime.timedelta(days - 1))}
contract = dict(ship="Polaris", gross_tonnage=52000, waters="ocean", rank="second mate", period=period)
applications = [dict(certificate="Officer of the Watch", not_before=f"{year}-10-01", wait_days=30,
                     valid_months=60) for year in (2027, 2032, 2037, 2042)]
applications.append(dict(certificate="Chief Mate", wait_days=30))
posting = dict(contract=contract, rotation=dict(tours=tours, days_off=days))
print(json.dumps(dict(until=until, postings=[posting], applications=applications)))
END
}

# Twenty years have to take a few seconds at most.
make_plan 2047-01-08 120 30 > plan.json
timeout 5 "$PROGRAM" plan plan.json --rulebook "$rulebook" \
  --record "$samples/record.json" --today 2027-01-08 > out
expect_text out "2027-01-08 to 2047-01-08: can be kept"
expect_text out "apply on 2042-10-01: issued 2042-10-31, expires 2047-10-30"

# The most tours, until the calendar ends.
make_plan 9999-12-31 500 2900 > plan.json
seatime plan plan.json --record "$samples/record.json" --today 2027-01-08 > out
expect_text out "apply on 2027-07-28: issued 2027-08-27, never expires"
expect_text out "2027-08-27 to 9999-12-31: can be kept"
