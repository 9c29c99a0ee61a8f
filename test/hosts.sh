#!/bin/sh
# Builds the library for C++, and runs the C++ programs against it. It runs in the package's folder.
set -eu

stet build --lib c hull.stet -o dist/c
(cd dist/c && cc -O2 -DSTET_HIDES_NOTHING -c hull_rt.c hull_try.c)

build() {
  c++ -std=c++17 -O2 -Wall -Wextra -Werror -Idist/c "hosts/cpp/$1.cpp" \
    dist/c/hull_rt.o dist/c/hull_try.o dist/c/libhull.a -pthread -o "dist/$1"
}

build slicer_test
dist/slicer_test

build sections
sh hosts/cpp/sections_test.sh dist/sections

build stream_test
dist/stream_test
