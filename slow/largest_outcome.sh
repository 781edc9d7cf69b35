#!/bin/sh
# Matches the round that has the most and the longest shortages, tops it up, and reads its outcome
# back. Run it from the project's top, after `stet build`. It makes a database of its own.
set -eu
unset DATABASE_URL
DATA=$(mktemp -d)
trap 'rm -r "$DATA"' EXIT
export DATA PROGRAM=tmp/main PORT="${PORT:-8089}"
URL=http://127.0.0.1:$PORT kit/bin/with-database test/largest_round.py --own-topics --top-up
