// A Wigley hull with a flat deck, for tests. Its sections have known areas, and any of its triangles
// can be made from its number, so a mesh of any size can be streamed in any order.
#pragma once

#include <cmath>

#include "slicer.hpp"

struct Wigley {
  // In micrometers. The bow is at x = length, the keel at z = 0 and the deck at z = depth.
  static constexpr int64_t length = 100'000'000, beam = 10'000'000, depth = 6'250'000;

  // How many cells there are along the hull, down each side and across the deck.
  int64_t columns, rows, planks = 1;

  // Each column is a ring of cells, and each cell is two triangles.
  int64_t ring_size() const { return 2 * rows + planks; }
  int64_t triangle_count() const { return 2 * columns * ring_size(); }

  // The triangles are numbered from stern to bow.
  hull::Triangle triangle(int64_t number) const {
    int64_t column = number / 2 / ring_size(), step = number / 2 % ring_size(), next = (step + 1) % ring_size();
    hull::Point a = point(column, step), c = point(column + 1, next);
    return number % 2 ? hull::Triangle{a, point(column, next), c} : hull::Triangle{a, c, point(column + 1, step)};
  }

  bool is_in_deck(int64_t number) const { return number / 2 % ring_size() >= 2 * rows; }

  // Whether a triangle is in the half where y is 0 or more. The number of planks has to be even.
  bool is_in_half(int64_t number) const {
    int64_t step = number / 2 % ring_size();
    return rows <= step && step < 2 * rows + planks / 2;
  }

  // Visits the triangles from stern to bow, or just those of that half.
  template <class Visit>
  void for_each(bool is_half, Visit visit) const {
    for (int64_t n = 0; n < triangle_count(); n++) {
      if (!is_half || is_in_half(n)) visit(triangle(n));
    }
  }

  std::vector<hull::Triangle> mesh(bool is_half = false) const {
    std::vector<hull::Triangle> all;
    for_each(is_half, [&](hull::Triangle one) { all.push_back(one); });
    return all;
  }

  // Returns this many stations, evenly spaced between the stern and the bow.
  static std::vector<hull::Plane> stations(int count) {
    std::vector<hull::Plane> planes;
    for (int n = 1; n <= count; n++) planes.push_back(hull::station(length * n / (count + 1)));
    return planes;
  }

  // The smooth hull's area at a station.
  static double station_area(int64_t x) { return 2.0 / 3 * beam * depth * taper(double(x) / length); }

 private:
  static double taper(double along) { return 4 * along * (1 - along); }

  // A station's steps go down one side from the deck to the keel, up the other, and across the deck.
  hull::Point point(int64_t column, int64_t step) const {
    int32_t x = int32_t(length * column / columns);
    double half_beam = beam / 2.0 * taper(double(column) / double(columns));
    if (step > 2 * rows) {
      return {x, int32_t(std::lround(half_beam * (1 - 2.0 * double(step - 2 * rows) / double(planks)))), depth};
    }
    double up = double(step - rows) / double(rows);
    return {x, int32_t(std::lround(half_beam * up * (2 - std::abs(up)))),
            int32_t(depth * std::abs(step - rows) / rows)};
  }
};
