#!/bin/sh
# Builds the library for C++, and runs the C++ programs against it. It runs in the package's folder.
set -eu

stet build --lib c hull.stet -o dist/c
(cd dist/c && cc -O2 -DSTET_HIDES_NOTHING -c hull_rt.c hull_try.c)

# Takes a program's name, and the folder of its source if that isn't hosts/cpp.
build() {
  c++ -std=c++17 -O2 -Wall -Wextra -Werror -Idist/c -Ihosts/cpp "${2:-hosts/cpp}/$1.cpp" \
    dist/c/hull_rt.o dist/c/hull_try.o dist/c/libhull.a -pthread -o "dist/$1"
}

# These two take the longest, so they run beside the rest.
(build memory_test && dist/memory_test) &
memory=$!
(build looks_test && dist/looks_test) &
looks=$!

build slicer_test
dist/slicer_test
sh hosts/cpp/planes_test.sh dist/c

build sections
sh hosts/cpp/sections_test.sh dist/sections

# README.md's example is built from its own text.
sed -n '/^```cpp$/,/^```$/p' README.md | sed '1d;$d' > dist/example.cpp
build example dist
[ "$(dist/example)" = 'plane 0: an outline of 3 points
plane 1: an outline of 3 points
plane 2: an outline of 4 points
plane 0: area 18
plane 1: area 8
plane 2: area 22.6274' ] || { echo "FAILED: README.md's example printed something else"; exit 1; }

# Each command that it shows after a $ has to print what it shows.
shown=$(sed -n '/^    \$ /,/^$/s/^    //p' README.md)
ran=$(echo "$shown" | sed -n 's/^\$ //p' | while read -r line; do echo "\$ $line"; sh -c "$line" || true; done)
[ -n "$shown" ] && [ "$ran" = "$shown" ] || { printf "FAILED: README.md's commands gave\n%s\n" "$ran"; exit 1; }

build stream_test
dist/stream_test

# These digests pin every number that comes back, and the push that gives it.
build bench
expect_digest() {
  dist/bench "$1" 1000 200 100 | grep "digest $2" || { echo "FAILED: the $1 digest changed"; exit 1; }
}
expect_digest ordered 5e3fa846832bf22a
expect_digest patches 9eaf4fc0cb684b75
expect_digest scattered 7a5b9e7c37b757f1

# A mirrored half has the digest of its whole hull.
for order in ordered patches scattered; do
  whole=$(dist/bench $order 1000 200 100 4096 3 doubled)
  dist/bench $order 1000 200 100 4096 3 half | grep "digest ${whole##* }" ||
    { echo "FAILED: the $order half isn't its whole hull"; exit 1; }
done

wait $memory
wait $looks
