#!/bin/sh
# Tests the small caller, whose path is the argument.
set -eu
sections=$1
skiff=$(dirname "$0")/skiff.txt
half_skiff=$(dirname "$0")/half_skiff.txt

# Takes the exit code and the output that are expected, and then the caller's arguments.
expect() {
  wanted="$2
exit $1"
  shift 2
  got=$("$sections" "$@" 2>&1 && echo "exit 0" || echo "exit $?")
  [ "$got" = "$wanted" ] || { printf 'FAILED: sections %s\n%s\n' "$*" "$got"; exit 1; }
}

expect 0 'x=0: outline of area 4800: 0,-80,60 0,0,0 0,80,60
0,0,2=60: outline of area 20000: 0,-40,30 150,-40,30 350,0,30 150,40,30 0,40,30
x=0: area 4800
0,0,2=60: area 20000
z=0: area 0' x=0 0,0,2=60 z=0 < "$skiff"

sed '$d' "$skiff" | expect 1 'z=30: open, so it has no area
  a chain starts at 150,40,30, on the edge from 0,80,60 to 300,0,0
  a chain ends at 350,0,30, on the edge from 400,0,60 to 300,0,0' z=30

open_skiff() { grep -v '^#' "$skiff" | sed 2d; }

open_skiff | expect 1 'x=150: open, so it has no area
  a chain starts at 150,-50,60, on the edge from 400,0,60 to 0,-80,60
  a chain ends at 150,50,60, on the edge from 400,0,60 to 0,80,60
  a curve: 150,-50,60 150,-40,30 150,0,0 150,40,30 150,50,60
  under z=0: area 0, girth 0
  under z=30: area 1200, centroid 150,0,20, girth 100
  under z=61: open, so it has no figures' x=150 --curves --water z=0 --water z=30 --water z=61

expect 0 'x=0: outline of area 4800: 0,-80,60 0,0,0 0,80,60
x=0: area 4800
  under 0,0,2=60: area 1200, centroid 0,0,20, girth 100
  under z=-1: area 0, girth 0
x=401: area 0
  under 0,0,2=60: area 0, girth 0
  under z=-1: area 0, girth 0' --water 0,0,2=60 x=0 --water z=-1 x=401 < "$skiff"

open_skiff | expect 1 '-1,0,0=0: open, so it has no area
  a chain starts at 0,-80,60, on the edge from 0,-80,60 to 0,80,60
  a chain ends at 0,-80,60, on the edge from 0,-80,60 to 400,0,60
  a chain ends at 0,80,60, on the edge from 0,80,60 to 0,-80,60
  a chain starts at 0,80,60, on the edge from 0,80,60 to 400,0,60
  a curve: 0,-80,60 0,80,60
  a curve: 0,80,60 0,0,0 0,-80,60
z=0: area 0' -1,0,0=0 --curves z=0

expect 0 "$("$sections" x=0 < "$skiff")" x=0 --curves < "$skiff"

for arguments in 'x=150 --mirror --water z=30' '--mirror x=150 --water z=30' '--water z=30 x=150 --mirror'; do
  expect 0 'x=150: outline of area 3900: 150,-50,60 150,-40,30 150,0,0 150,40,30 150,50,60 150,0,60
x=150: area 3900
  under z=30: area 1200, centroid 150,0,20, girth 100' $arguments < "$half_skiff"
done

expect 1 'x=150: open, so it has no area
  a chain starts at 150,0,0, on the edge from 300,0,0 to 0,0,0
  a chain ends at 150,0,60, on the edge from 400,0,60 to 0,0,60
  under z=30: open, so it has no figures' x=150 --water z=30 < "$half_skiff"

{ cat "$half_skiff"; echo '0 0 0  300 0 0  0 0 60'; echo '300 0 0  400 0 60  0 0 60'; } |
  expect 0 "$("$sections" y=0 x=150 --mirror --water z=30 < "$half_skiff")" y=0 x=150 --mirror --water z=30

expect 2 'sections: line 3 has a corner with y below 0' x=150 --mirror < "$skiff"

# The line is in the second push, and blank lines count.
awk 'BEGIN { for (n = 1; n <= 5000; n++) print "0 0 0 1 0 0 0", (n < 4500 ? 1 : -1), "0\n" }' |
  expect 2 'sections: line 8999 has a corner with y below 0' x=150 --mirror

for line in '1 2 3' '0 0 0 0 0 0 0 0 0 0' '0 0 0 0 0 0 0 0 2147483648' '0 0 0 0 0 0 0 0-1' '0 0 0 0 0 0 0 0 1.5'; do
  printf '\n%s\n' "$line" | expect 2 "sections: line 2 isn't nine 32-bit integers" y=1
done

# In one push, a line that can't be read is named before one with y below 0.
printf '0 -1 0 1 0 0 0 0 1\nx\n' | expect 2 "sections: line 2 isn't nine 32-bit integers" x=0 --mirror

awk '{ printf "%s\r\n", $0 }' "$skiff" | expect 0 "$("$sections" x=0 < "$skiff")" x=0
expect 0 'x=0: area 0' x=0 < /dev/null

usage=$("$sections" 2>&1 || true)
for plane in x x=1.5 w=1 1,2=3 1,2,2147483648=0; do
  expect 2 "sections: $plane isn't a plane
$usage" "$plane" < "$skiff"
done

expect 2 "$usage" --curves < "$skiff"
expect 2 "$usage" --mirror < "$half_skiff"
expect 2 "$usage" --water z=1 < "$skiff"
expect 2 "$usage" x=0 --water < "$skiff"
expect 2 "sections: z=1.5 isn't a plane
$usage" x=0 --water z=1.5 < "$skiff"
expect 2 'sections: water 1 has a zero normal' x=0 --water z=1 --water 0,0,0=1 < "$skiff"
expect 2 'sections: plane 1 has a zero normal' x=1 0,0,0=1 < "$skiff"
echo "The caller's tests passed."
