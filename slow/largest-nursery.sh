#!/bin/sh
# Runs test/large-nursery.py with 5,000 sites and 10,000 batches, and prints each report's time.
# It takes about two minutes. The times are of a test build, which is slower than `stet build`'s.
cd "$(dirname "$0")/.." && SCALE=25 exec stet test --scripts --script-env SCALE --only large -v
