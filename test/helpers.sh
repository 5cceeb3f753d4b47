# What the scripts beside this share. They run the built program, $PROGRAM, in an empty folder.
set -eu

samples=$(dirname "$0")/../samples

# Each script sets $rulebook once, at its top.
seatime() {
  "$PROGRAM" "$@" --rulebook "$rulebook"
}

expect_text() {
  grep -qF -- "$2" "$1" || { echo "expected '$2' in $1, but got: $(head -n 40 "$1")"; exit 1; }
}

# Prints a record of unbroken coastal service from the year 1: DAYS days, in voyages of LENGTH.
# The certificate expires on EXPIRY, if that's given, and so has routes for keeping it.
make_record() {
  python3 - "$@" <<'END'
import datetime, json, sys

days, length = map(int, sys.argv[1:3])
def date(number): return datetime.date.fromordinal(number).isoformat()

events = [dict(event="certificate", name="Officer of the Watch", issued=date(1))]
if len(sys.argv) > 3: events[0]["expires"] = sys.argv[3]
for first in range(1, days + 1, length):
    events.append(dict(event="join", on=date(first), ship="Dutchman", gross_tonnage=900,
                       waters="coastal", rank="third mate"))
    events.append(dict(event="leave", on=date(first + length - 1)))
print(json.dumps(dict(seafarer="Van der Decken", events=events)))
END
}

# Writes whole.json and split.json: a voyage at the rate of 2/3, whole and then cut into single
# days. Both have to get the same status and explanation, which are left in whole.out.
compare_whole_and_split() {
  make_record 100000 100000 9999-12-30 > whole.json
  make_record 100000 1 9999-12-30 > split.json
  for name in whole split; do
    seatime status --record $name.json --today 0274-12-31 > $name.out
    seatime explain "Chief Mate" --record $name.json --today 0274-12-31 >> $name.out
  done
  diff whole.out split.out
}

# Prints the status after a voyage that lasts until the calendar ends.
status_after_longest_voyage() {
  make_record 3652059 3652059 9999-12-30 > longest.json
  seatime status --record longest.json --today 9999-12-31
}

# Prints the offer of a contract that lasts until the calendar ends.
offer_of_longest_contract() {
  make_record 1 1 > shortest.json
  sed 's/2027-02-01/0001-01-02/; s/2027-08-31/9999-12-31/' "$samples/contract.json" > contract.json
  seatime offer contract.json --record shortest.json
}
