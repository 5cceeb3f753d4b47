#!/bin/sh
# Runs the built program on the samples.
. "$(dirname "$0")/helpers.sh"

rulebook=$samples/rulebook.json

seatime offer "$samples/contract.json" --record "$samples/record.json" --today 2027-01-08 > out
expect_text out "Chief Mate: the contract closes the gap, from 2027-08-04"
