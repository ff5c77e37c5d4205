#!/bin/sh
# Runs test/large-nursery.py with 5,000 sites and 10,000 batches, and prints each report's time.
# Filling it takes from two minutes to over ten, depending on the machine.
cd "$(dirname "$0")/.." &&
  SCALE=25 exec stet test --thorough --scripts --script-env SCALE --script-limit 1800 --only large -v
