// What the C++ tests and the benchmark share. Their hull is in wigley.hpp.
#pragma once

#include <algorithm>
#include <cstdio>
#include <cstdlib>
#include <random>

#include "slicer.hpp"

#define EXPECT(condition) \
  ((condition) ? void() : (std::printf("FAILED at %s:%d: %s\n", __FILE__, __LINE__, #condition), std::exit(1)))

template <class Exception, class Action>
bool throws(Action action) {
  try {
    action();
  } catch (const Exception &) {
    return true;
  }
  return false;
}

using Mesh = std::vector<hull::Triangle>;
using Planes = std::vector<hull::Plane>;

// The order is the same on every run.
inline Mesh shuffled(Mesh mesh) {
  std::shuffle(mesh.begin(), mesh.end(), std::mt19937(1));
  return mesh;
}

// Makes a slicer for a whole hull, or a mirrored one for a half.
inline hull::Slicer slicer_for(bool is_half, const Planes &planes, const Planes &waters, size_t memory_limit = 0) {
  return is_half ? hull::Slicer::mirrored(planes, waters, memory_limit) : hull::Slicer(planes, waters, memory_limit);
}
