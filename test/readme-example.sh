#!/bin/bash
# Runs the example in README.md as it's written, but with the built program in place of `stet run`.
set -e
stet() { exec "$PROGRAM"; }
mktemp() { pwd; }
trap 'kill $(jobs -p) 2> /dev/null || true; wait' EXIT

sed -n '/^```sh$/,/^```$/ { /^```/!p }' "$(dirname "$0")/../README.md" > example.sh
source example.sh > replies
cat replies

if grep -q '"error"' replies; then exit 1; fi

# These are the numbers that README.md gives.
grep -q '"ready_before_end":3384' replies
grep -q '"dispatched":0,"from_stock":3000,"from_sowings":0,"uncovered":0' replies
grep -q '"dispatched":0,"from_stock":384,"from_sowings":3616,"uncovered":0' replies
grep -q '"site":"Llano Verde",[^}]*"plants":800,"batch_id":1' replies
tail -1 replies | grep -q '"dispatched":500'
