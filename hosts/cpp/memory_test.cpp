// Finishes outlines in one plane after another, while something else stays open in all of them. There's
// only memory for a few planes' outlines.
#include <algorithm>
#include <cstdio>
#include <random>

#include "slicer.hpp"
#include "wigley.hpp"

#define EXPECT(condition) \
  ((condition) ? void() : (std::printf("FAILED at line %d: %s\n", __LINE__, #condition), std::exit(1)))

using Mesh = std::vector<hull::Triangle>;

static Mesh shuffled(Mesh mesh) {
  std::shuffle(mesh.begin(), mesh.end(), std::mt19937(1));
  return mesh;
}

static bool has_loose_ends(hull::Slicer &slicer, size_t count) {
  auto sections = slicer.report();
  return std::all_of(sections.begin(), sections.end(), [&](auto &one) { return one.loose_ends.size() == count; });
}

static void a_rail_holds_none_of_the_hull(Wigley wigley, bool is_half) {
  std::vector<hull::Plane> planes;
  for (int n = 1; n <= 2000; n++) planes.push_back(hull::station(Wigley::length * n / 2001));
  auto slicer = is_half ? hull::Slicer::mirrored(planes, 10'000'000) : hull::Slicer(planes, 10'000'000);
  size_t sides = is_half ? 2 : 1;

  hull::Point p{0, 10, 7'000'000}, q{100'000'000, 10, 7'000'000};
  hull::Point r{100'000'000, 1'000'000, 7'000'000}, t{100'000'000, 10, 8'000'000};
  size_t outline_count = slicer.push({{p, q, t}}).size();
  Mesh batch;
  for (int64_t n = 0; n < wigley.triangle_count(); n++) {
    if (!is_half || wigley.is_in_half(n)) batch.push_back(wigley.triangle(n));
    if (batch.size() == 4096 || n + 1 == wigley.triangle_count()) {
      outline_count += slicer.push(batch).size();
      batch.clear();
    }
  }
  EXPECT(outline_count == 2000 && has_loose_ends(slicer, 2 * sides));
  EXPECT(slicer.push({{p, r, q}, {p, t, r}, {q, r, t}}).size() == 2000 * sides && has_loose_ends(slicer, 0));
}

// Its base is a square at z, with two triangles for each unit square.
static Mesh pyramid(int32_t width, int32_t z, int32_t tip) {
  Mesh mesh;
  for (int32_t x = 0; x < width; x++) {
    for (int32_t y = 0; y < width; y++) {
      mesh.push_back({{x, y, z}, {x + 1, y, z}, {x + 1, y + 1, z}});
      mesh.push_back({{x, y, z}, {x + 1, y + 1, z}, {x, y + 1, z}});
    }
  }
  hull::Point top{width / 2, width / 2, tip};
  for (int32_t n = 0; n < width; n++) {
    mesh.insert(mesh.end(), {{{n + 1, 0, z}, {n, 0, z}, top}, {{width, n + 1, z}, {width, n, z}, top}});
    mesh.insert(mesh.end(), {{{n, width, z}, {n + 1, width, z}, top}, {{0, n, z}, {0, n + 1, z}, top}});
  }
  return mesh;
}

static void a_mast_holds_none_of_the_decks() {
  std::vector<hull::Plane> planes;
  for (int z = 10; z <= 2000; z += 10) planes.push_back(hull::waterline(z));
  hull::Slicer slicer(planes, 10'000'000);
  EXPECT(slicer.push({{{-9, 0, 0}, {-5, 0, 0}, {-5, 0, 3000}}}).empty());
  for (int z = 10; z <= 2000; z += 10) {
    auto outlines = slicer.push(shuffled(pyramid(100, z, z - 5)));
    EXPECT(outlines.size() == 1 && outlines[0].area == 10000);
  }
}

int main() {
  a_rail_holds_none_of_the_hull({10000, 1250, 2}, false);
  a_rail_holds_none_of_the_hull({10000, 5000, 2}, false);
  a_rail_holds_none_of_the_hull({10000, 1250, 2}, true);
  a_mast_holds_none_of_the_decks();
  std::puts("Finished outlines held no memory.");
}
