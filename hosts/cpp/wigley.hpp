// A Wigley hull with a flat deck, for tests. Its sections have known areas, and any of its triangles
// can be made from its number, so a mesh of any size can be streamed in any order.
#pragma once

#include <cmath>

#include "slicer.hpp"

struct Wigley {
  // In micrometers. The bow is at x = length, the keel at z = 0 and the deck at z = depth.
  static constexpr int64_t length = 100'000'000, beam = 10'000'000, depth = 6'250'000;

  int64_t columns, rows;

  // Each column has two triangles for each cell of its two sides, and two of the deck.
  int64_t triangle_count() const { return columns * (4 * rows + 2); }

  // The triangles are numbered from stern to bow.
  hull::Triangle triangle(int64_t number) const {
    int64_t ring_size = 2 * rows + 1;
    int64_t column = number / 2 / ring_size, step = number / 2 % ring_size;
    hull::Point a = point(column, step), b = point(column, (step + 1) % ring_size);
    hull::Point c = point(column + 1, (step + 1) % ring_size), d = point(column + 1, step);
    return number % 2 ? hull::Triangle{a, b, c} : hull::Triangle{a, c, d};
  }

  // The smooth hull's area at a station.
  static double station_area(int64_t x) { return 2.0 / 3 * beam * depth * taper(double(x) / length); }

 private:
  static double taper(double along) { return 4 * along * (1 - along); }

  // A station's steps go down one side from the deck to the keel, and up the other.
  hull::Point point(int64_t column, int64_t step) const {
    double up = double(step - rows) / double(rows);
    double y = beam / 2.0 * taper(double(column) / double(columns)) * up * (2 - std::abs(up));
    return {int32_t(length * column / columns), int32_t(std::lround(y)),
            int32_t(depth * std::abs(step - rows) / rows)};
  }
};
