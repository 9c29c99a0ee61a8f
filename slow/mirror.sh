#!/bin/sh
# Tests that a mirrored half takes about the time and memory of its whole hull of 50 million triangles.
# Run it in the package's folder, after test/hosts.sh has built the benchmark.
set -eu

# Prints the seconds and the megabytes of the quickest of five runs.
quickest() {
  for run in 1 2 3 4 5; do dist/bench "$@"; done |
    sed 's/.*points: \([^ ]*\) s, peak \([^ ]*\) MB.*/\1 \2/' | sort -g | head -1
}

# With few planes, the whole hull is quickest, so the mirror's own cost shows most.
for stations in '' 30; do
  for order in ordered patches scattered; do
    set -- $(quickest $order 10000 1250 2 4096 0 doubled $stations) $(quickest $order 10000 1250 2 4096 0 half $stations)
    echo "$order, ${stations:-273} planes: $1 s and $2 MB whole, and $3 s and $4 MB from a half"
    awk "BEGIN { exit !($3 <= 1.4 * $1 && $4 <= 1.05 * $2 + 1) }" || { echo "FAILED: the half takes more"; exit 1; }
  done
done
