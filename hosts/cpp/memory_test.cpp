// Finishes outlines in one plane after another, with memory for only a few planes' outlines. In most of the
// tests, something else stays open in every plane. An argument sets the number of rows in the rail's hull.
#include <algorithm>
#include <cstdio>
#include <cstdlib>

#include "slicer.hpp"
#include "testing.hpp"
#include "wigley.hpp"

// Returns this many waterlines, which are 10 apart, from z = 10.
static Planes waterlines(int count) {
  Planes planes;
  for (int n = 1; n <= count; n++) planes.push_back(hull::waterline(10 * n));
  return planes;
}

static bool has_loose_ends(hull::Slicer &slicer, size_t count) {
  auto sections = slicer.report();
  return std::all_of(sections.begin(), sections.end(), [&](auto &one) { return one.loose_ends.size() == count; });
}

static void a_rail_holds_none_of_the_hull(Wigley wigley, bool is_half) {
  auto slicer = slicer_for(is_half, Wigley::stations(2000), {}, 10'000'000);
  size_t rails = is_half ? 2 : 1;

  hull::Point p{0, 10, 7'000'000}, q{100'000'000, 10, 7'000'000};
  hull::Point r{100'000'000, 1'000'000, 7'000'000}, t{100'000'000, 10, 8'000'000};
  size_t outline_count = slicer.push({{p, q, t}}).size();
  Mesh batch;
  wigley.for_each(is_half, [&](hull::Triangle triangle) {
    batch.push_back(triangle);
    if (batch.size() < 4096) return;
    outline_count += slicer.push(batch).size();
    batch.clear();
  });
  outline_count += slicer.push(batch).size();
  EXPECT(outline_count == 2000 && has_loose_ends(slicer, 2 * rails));
  EXPECT(slicer.push({{p, r, q}, {p, t, r}, {q, r, t}}).size() == 2000 * rails && has_loose_ends(slicer, 0));
}

// A pyramid without its base, which is a square at z.
static Mesh sides(int32_t width, int32_t z, int32_t tip) {
  Mesh mesh;
  hull::Point top{width / 2, width / 2, tip};
  for (int32_t n = 0; n < width; n++) {
    mesh.insert(mesh.end(), {{{n + 1, 0, z}, {n, 0, z}, top}, {{width, n + 1, z}, {width, n, z}, top}});
    mesh.insert(mesh.end(), {{{n, width, z}, {n + 1, width, z}, top}, {{0, n, z}, {0, n + 1, z}, top}});
  }
  return mesh;
}

// Its base has two triangles for each unit square.
static Mesh pyramid(int32_t width, int32_t z, int32_t tip) {
  Mesh mesh = sides(width, z, tip);
  for (int32_t x = 0; x < width; x++) {
    for (int32_t y = 0; y < width; y++) {
      mesh.push_back({{x, y, z}, {x + 1, y, z}, {x + 1, y + 1, z}});
      mesh.push_back({{x, y, z}, {x + 1, y + 1, z}, {x, y + 1, z}});
    }
  }
  return mesh;
}

static void a_mast_holds_none_of_the_decks() {
  hull::Slicer slicer(waterlines(200), 10'000'000);
  EXPECT(slicer.push({{{-9, 0, 0}, {-5, 0, 0}, {-5, 0, 3000}}}).empty());
  for (int z = 10; z <= 2000; z += 10) {
    auto outlines = slicer.push(shuffled(pyramid(100, z, z - 5)));
    EXPECT(outlines.size() == 1 && outlines[0].area == 10000);
  }
}

// One half of its deck at z is a single triangle, and the other is a fan. Slivers seal the diagonal.
static Mesh seamed_pyramid(int32_t width, int32_t z) {
  hull::Point a{0, 0, z}, b{width, 0, z}, c{width, width, z}, d{0, width, z}, tip{0, 0, z - 5};
  Mesh mesh = {{b, a, tip}, {c, b, tip}, {d, c, tip}, {a, d, tip}};
  for (int32_t i = 0; i < width; i++) mesh.push_back({{i, i, z}, {i + 1, i + 1, z}, d});
  for (int32_t i = 1; i < width; i++) mesh.push_back({a, {i + 1, i + 1, z}, {i, i, z}});
  mesh.push_back({a, b, c});
  return mesh;
}

static void sewn_decks_hold_none_of_their_seams() {
  hull::Slicer slicer(waterlines(200), 4'000'000);
  for (int z = 10; z <= 2000; z += 10) {
    auto outlines = slicer.push(seamed_pyramid(2001, z));
    EXPECT(outlines.size() == 1 && outlines[0].points.size() == 4);
  }
  for (const auto &section : slicer.report()) EXPECT(section.area == 2001.0 * 2001);
}

// A T-shaped deck at z. Its bar's outline waits for a triangle of its stem, across a seam.
static Mesh unfinished_tee(int32_t z) {
  hull::Point rim[] = {{0, 0, z}, {9, 0, z}, {9, 4, z}, {6, 4, z}, {6, 8, z}, {3, 8, z}, {3, 4, z}, {0, 4, z}};
  int deck[][3] = {{0, 1, 2}, {0, 2, 7}, {7, 2, 3}, {7, 3, 6}, {6, 3, 4}};
  Mesh mesh;
  for (int n = 0; n < 8; n++) mesh.push_back({rim[(n + 1) % 8], rim[n], {4, 2, z - 5}});
  for (auto [a, b, c] : deck) mesh.push_back({rim[a], rim[b], rim[c]});
  return mesh;
}

static Mesh flipped(Mesh mesh) {
  for (auto &triangle : mesh) std::swap(triangle.b, triangle.c);
  return mesh;
}

static Mesh repeated(const Mesh &mesh, size_t count) {
  Mesh all;
  for (auto triangle : mesh) all.insert(all.end(), count, triangle);
  return all;
}

static Mesh without(Mesh mesh, size_t at) {
  mesh.erase(mesh.begin() + at);
  return mesh;
}

static Mesh moved_aside(Mesh mesh) {
  for (auto &[a, b, c] : mesh) a.x -= 1000, b.x -= 1000, c.x -= 1000;
  return mesh;
}

// Between them, these use each thing that a plane keeps: chains, their ends, piles of ends on one edge,
// faces' edges and seams. Each is made for the plane at z.
struct Kind {
  const char *name;
  Mesh (*make)(int32_t z);
};

static const Kind open_kinds[] = {
    {"a chain", [](int32_t z) { return Mesh{{{0, 0, z - 1}, {4, 0, z - 1}, {4, 0, z + 1}}}; }},
    {"a pile", [](int32_t z) { return repeated({{{0, 0, z - 1}, {4, 0, z - 1}, {4, 0, z + 1}}}, 3); }},
    {"a face", [](int32_t z) { return Mesh{{{0, 0, z}, {4, 0, z}, {4, 4, z}}}; }},
    {"a seam", unfinished_tee},
};

static const Kind passing_kinds[] = {
    {"a side", [](int32_t z) { return shuffled(sides(400, z + 1, z - 4)); }},
    {"many outlines on one edge", [](int32_t z) { return repeated(pyramid(1, z + 1, z - 4), 200); }},
    {"a deck", [](int32_t z) { return shuffled(pyramid(40, z, z - 5)); }},
    {"a small deck", [](int32_t z) { return shuffled(pyramid(5, z, z - 5)); }},
    {"a bottom", [](int32_t z) { return shuffled(flipped(pyramid(30, z, z + 5))); }},
    {"a seamed deck", [](int32_t z) { return seamed_pyramid(300, z); }},
    {"a deck with a hole", [](int32_t z) { return shuffled(without(pyramid(40, z, z - 5), 1000)); }},
};

static void nothing_open_holds_what_has_passed(Kind open, Kind passing) try {
  Planes planes = waterlines(400);
  hull::Slicer slicer(planes, 4'000'000);
  for (auto plane : planes) EXPECT(slicer.push(moved_aside(open.make(int32_t(plane.offset)))).empty());
  for (auto plane : planes) EXPECT(!slicer.push(passing.make(int32_t(plane.offset))).empty());
} catch (const std::bad_alloc &) {
  std::printf("FAILED: %s holds the memory of %s\n", open.name, passing.name);
  std::exit(1);
}

int main(int argc, char **argv) {
  for (Kind open : open_kinds) {
    for (Kind passing : passing_kinds) nothing_open_holds_what_has_passed(open, passing);
  }
  Wigley wigley{10000, argc > 1 ? std::atoll(argv[1]) : 1250, 2};
  for (bool is_half : {false, true}) a_rail_holds_none_of_the_hull(wigley, is_half);
  a_mast_holds_none_of_the_decks();
  sewn_decks_hold_none_of_their_seams();
  std::puts("Finished outlines held no memory.");
}
