#!/bin/sh
# Tests that fifty waters at most double the time for 50 million triangles at 273 planes. Run it in
# the package's folder, after test/hosts.sh has built the benchmark.
set -eu

least_time() {
  for run in 1 2 3; do dist/bench "$@"; done | sed 's/.*points: \([^ ]*\) s.*/\1/' | sort -g | head -1
}

for order in ordered patches scattered; do
  for deck in '' undecked; do
    without=$(least_time $order 10000 1250 1 4096 0 $deck)
    with=$(least_time $order 10000 1250 1 4096 50 $deck)
    echo "$order, ${deck:-decked}: $without s without waters, and $with s with fifty"
    awk "BEGIN { exit !($with <= 2 * $without) }" || { echo "FAILED: that's more than double"; exit 1; }
  done
done
