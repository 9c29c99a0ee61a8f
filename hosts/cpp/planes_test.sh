#!/bin/sh
# Tests which planes the compiler refuses. The argument is the folder that has hull.h.
set -eu
library=$1

compile() {
  c++ -std=c++17 -w -fsyntax-only -I"$library" -I"$(dirname "$0")" -x c++ - 2>&1 <<END
#include "slicer.hpp"
struct Length { double units; operator double() const { return units; } };
hull::Plane plane(double d) { return hull::$1; }
END
}

expect_refused() {
  if said=$(compile "$1"); then echo "FAILED: $1 compiles"; exit 1; fi
  echo "$said" | grep 'error' | grep -qF '{{2, 0, 0}, 5}' ||
    { printf "FAILED: the error for %s doesn't say what to write\n%s\n" "$1" "$said"; exit 1; }
}

compile 'station(2)'
for call in 'station(2.5)' 'buttock(2.0)' 'waterline(-0.5f)' 'station(d)'; do
  expect_refused "$call"
done

for kind in station buttock waterline; do
  for value in 2.0f d 2.5L 'Length{d}'; do expect_refused "$kind($value)"; done
done

echo "The tests of refused planes passed."
