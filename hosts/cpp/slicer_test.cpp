// Tests the library through its C++ class.
#include "slicer.hpp"

#include <algorithm>
#include <atomic>
#include <cstdio>
#include <functional>
#include <future>
#include <limits>
#include <random>

#include "testing.hpp"
#include "wigley.hpp"

static Mesh whole_mesh() { return Wigley{100, 50}.mesh(); }

// The first of each kind holds vertices of the mesh. The last is a diagonal.
static const Planes planes = {
    hull::station(50'000'000), hull::station(12'345'678), hull::waterline(Wigley::depth),
    hull::waterline(1'234'567), hull::buttock(0), hull::buttock(1'000'001), {{0, 1, 1}, 4'000'000},
};

// Slices the mesh in a random order and in random batches. Returns each outline's numbers, sorted.
static std::vector<std::vector<double>> outlines_in_order(unsigned seed) {
  std::mt19937 rng(seed);
  auto mesh = whole_mesh();
  std::shuffle(mesh.begin(), mesh.end(), rng);

  hull::Slicer slicer(planes);
  std::vector<std::vector<double>> outlines;
  for (size_t at = 0, count; at < mesh.size(); at += count) {
    count = std::min<size_t>(rng() % 100, mesh.size() - at);
    for (const auto &outline : slicer.push(&mesh[at], count)) {
      auto &numbers = outlines.emplace_back(std::vector{double(outline.plane), outline.area});
      for (auto point : outline.points) numbers.insert(numbers.end(), {point.x, point.y, point.z});
    }
  }
  std::sort(outlines.begin(), outlines.end());
  return outlines;
}

static void areas_match_the_smooth_hull() {
  hull::Slicer slicer(planes);
  auto outlines = slicer.push(whole_mesh());
  auto sections = slicer.report();
  EXPECT(outlines.size() == planes.size() && sections.size() == planes.size());
  for (const auto &outline : outlines) EXPECT(sections[outline.plane].area == outline.area);

  auto is_near = [&](size_t plane, double area) { return std::abs(*sections[plane].area / area - 1) < 1e-3; };
  EXPECT(is_near(0, Wigley::station_area(50'000'000)));
  EXPECT(is_near(1, Wigley::station_area(12'345'678)));
  EXPECT(is_near(2, 2.0 / 3 * Wigley::length * Wigley::beam));
  EXPECT(sections[4].area == double(Wigley::length * Wigley::depth));
}

static void order_and_other_threads_change_nothing() {
  std::vector<std::future<std::vector<std::vector<double>>>> runs;
  for (unsigned seed = 1; seed <= 4; seed++) {
    runs.push_back(std::async(std::launch::async, outlines_in_order, seed));
  }
  auto expected = outlines_in_order(0);
  EXPECT(expected.size() == planes.size());
  for (auto &run : runs) EXPECT(run.get() == expected);
}

static void a_hole_is_reported_until_it_is_patched() {
  auto mesh = whole_mesh();
  auto lost = mesh.begin() + 12 * 202 + 20;  // This is in the column that the second station cuts.
  hull::Triangle patch = *lost;
  mesh.erase(lost);

  hull::Slicer slicer({planes[0], planes[1]});
  EXPECT(slicer.push(mesh).size() == 1);
  auto sections = slicer.report();
  EXPECT(sections[0].area && sections[0].loose_ends.empty());
  EXPECT(!sections[1].area && sections[1].outline_count == 0 && sections[1].loose_ends.size() == 2);
  for (const auto &end : sections[1].loose_ends) {
    EXPECT(end.position.x == 12'345'678 && end.edge.lower.y == patch.a.y && end.edge.lower.z == patch.a.z);
  }

  auto curves = slicer.curves();
  EXPECT(curves.size() == 2 && curves[0].empty() && curves[1].size() == 1);
  auto outlines = slicer.push(&patch, 1);
  EXPECT(outlines.size() == 1 && slicer.report()[1].area);
  EXPECT(outlines[0].points.size() == curves[1][0].points.size() && slicer.curves()[1].empty());
}

static void a_plane_can_be_on_the_grid_or_between_its_points() {
  hull::Point o{0, 0, 0}, x{8, 0, 0}, y{0, 8, 0}, z{0, 0, 8};
  hull::Slicer slicer({hull::station(2), hull::station(short(2)), hull::station(2LL), hull::station(size_t(2)),
                       {{2, 0, 0}, 5}});
  EXPECT(slicer.push({{o, y, x}, {o, x, z}, {o, z, y}, {x, y, z}}).size() == 5);
  for (const auto &section : slicer.report()) EXPECT(section.area == (section.plane < 4 ? 18 : 15.125));
}

// Each kind of plane has to be at just this offset, or else throw because no plane can be.
template <class Integer>
static void expect_exact_or_refused(const Integer &asked) {
  long double exact = asked;
  for (auto make : {hull::station, hull::buttock, hull::waterline}) {
    if (INT64_MIN <= exact && exact <= INT64_MAX) EXPECT(make(asked).offset == exact);
    else EXPECT(throws<std::invalid_argument>([&] { make(asked); }));
  }
}

template <class... Integer>
static void try_the_limits_of() {
  (expect_exact_or_refused(std::numeric_limits<Integer>::min()), ...);
  (expect_exact_or_refused(Integer(std::numeric_limits<Integer>::max() / 2)), ...);
  (expect_exact_or_refused(Integer(std::numeric_limits<Integer>::max() / 2 + 1)), ...);
  (expect_exact_or_refused(std::numeric_limits<Integer>::max()), ...);
}

static void no_integer_moves_a_plane() {
  try_the_limits_of<char, int8_t, uint8_t, short, unsigned short, int, unsigned, long, unsigned long, long long,
                    unsigned long long, __int128, unsigned __int128>();
  enum { midship = 50 };
  expect_exact_or_refused(midship);
  expect_exact_or_refused(std::atomic<int>(-3));
}

static void an_undecked_hull_has_the_figures_of_a_decked_one() {
  auto mesh = whole_mesh();
  auto is_deck = [](auto t) { return std::min({t.a.z, t.b.z, t.c.z}) == Wigley::depth; };
  auto deck = std::stable_partition(mesh.begin(), mesh.end(), std::not_fn(is_deck));
  hull::Slicer slicer({planes[0]}, {hull::waterline(0), hull::waterline(Wigley::depth), {{0, 1, 9}, 9 * Wigley::depth}});
  EXPECT(slicer.push(mesh.data(), deck - mesh.begin()).empty());
  auto open = slicer.report()[0].immersed;
  EXPECT(open.size() == 3 && open[0]->area == 0 && !open[0]->centroid && open[0]->girth == 0 && !open[2]);

  EXPECT(slicer.push(&*deck, mesh.end() - deck).size() == 1);
  auto closed = slicer.report()[0];
  EXPECT(open[1]->area == closed.area && open[1]->girth == closed.immersed[1]->girth && closed.immersed[2]);
  EXPECT(open[1]->centroid->y == 0 && std::abs(open[1]->centroid->z / Wigley::depth - 0.625) < 1e-3);
}

static void a_section_binds_as_four_members_and_can_be_made_from_four() {
  hull::Slicer slicer({{{1, 0, 0}, 2}, {{0, 1, 0}, 3}});
  for (const auto &[plane, area, outline_count, loose_ends] : slicer.report()) {
    EXPECT(plane < 2 && area == 0.0 && outline_count == 0 && loose_ends.empty());
  }
  auto [plane, area, outline_count, loose_ends] = hull::Section{3, 1.5, 1, {}};
  EXPECT(++plane == 4 && area == 1.5 && outline_count == 1 && loose_ends.empty());
}

// Braces fit many types, so another constructor could make any of these ambiguous.
static void the_planes_the_waters_and_the_limit_can_be_in_braces() {
  hull::Slicer unlimited(planes, 0), braced(planes, {1'000'000});
  hull::Slicer no_planes({}), no_limit(planes, {}), neither(planes, {}, {});
  EXPECT(no_planes.report().empty() && no_limit.push(whole_mesh()).size() == neither.report().size());
}

// From plain C, a whole hull's push returns its outlines directly, since it's never refused.
static_assert(std::is_same_v<decltype(hull_Slicer_push({}, {})), hull_OutlineList>);
static_assert(std::is_same_v<decltype(hull_Slicer_push_coordinates({}, {})), hull_OutlineList>);

// Its deck comes first.
static Mesh half_skiff() {
  hull::Point o{0, 0, 0}, d{0, 0, 60}, b{0, 80, 60}, foot{300, 0, 0}, bow{400, 0, 60};
  return {{d, bow, b}, {o, d, b}, {o, b, foot}, {foot, b, bow}};
}

static void a_half_gives_the_answers_of_its_whole_hull() {
  auto slicer = hull::Slicer::mirrored({hull::station(150)}, {hull::waterline(30)});
  auto mesh = half_skiff();
  EXPECT(slicer.push(&mesh[1], 3).empty() && slicer.push(nullptr, 0).empty());
  auto section = slicer.report()[0];
  EXPECT(!section.area && section.loose_ends[0].edge.lower.y == -80 && section.immersed[0]->area == 1200);
  EXPECT(slicer.curves()[0].size() == 1 && slicer.curves()[0][0].points.size() == 5);
  EXPECT(slicer.push(&mesh[0], 1).at(0).area == 3900 && slicer.report()[0].area == 3900);
}

static void a_refused_push_leaves_the_slicer_as_it_was() {
  for (int32_t y : {-1, INT32_MIN}) {
    auto slicer = hull::Slicer::mirrored({hull::station(150)});
    auto mesh = half_skiff();
    mesh.push_back({{0, 0, 0}, {0, y, 0}, {0, 0, 1}});
    try {
      (void)slicer.push(mesh);
      EXPECT(false);
    } catch (const hull::NegativeY &refusal) {
      EXPECT(refusal.triangle == 4 && refusal.what() == std::string("triangle 4 has a corner with y below 0"));
    }
    auto section = slicer.report()[0];
    EXPECT(section.area == 0 && section.outline_count == 0 && section.loose_ends.empty());
    EXPECT(slicer.push(mesh.data(), 4).size() == 1 && slicer.report()[0].area == 3900);
  }
}

static void one_large_push_of_a_half_is_never_copied_whole() {
  // These are 18 MB of small solids, each of which the plane grazes at a corner.
  hull::Point o{0, 1, 0}, x{8, 1, 0}, y{0, 9, 0}, z{0, 1, 8};
  Mesh half;
  for (int n = 0; n < 125'000; n++) half.insert(half.end(), {{o, y, x}, {o, x, z}, {o, z, y}, {x, y, z}});

  auto slicer = hull::Slicer::mirrored({hull::station(8)}, 1 << 20);
  EXPECT(slicer.push(half).empty() && slicer.report()[0].area == 0);
}

static bool is_lost(hull::Slicer &slicer) {
  return throws<std::logic_error>([&] { (void)slicer.push(half_skiff()); }) &&
         throws<std::logic_error>([&] { (void)slicer.report(); }) &&
         throws<std::logic_error>([&] { (void)slicer.curves(); });
}

static void a_half_that_is_moved_goes_on_in_its_new_place() {
  auto first = hull::Slicer::mirrored({hull::station(150)});
  auto mesh = half_skiff();
  EXPECT(first.push(&mesh[0], 2).empty());
  auto second = std::move(first);
  EXPECT(is_lost(first));
  auto outlines = second.push(&mesh[2], 2);
  EXPECT(outlines.size() == 1 && outlines[0].area == 3900);
}

static void a_half_that_runs_out_of_memory_is_lost() {
  Mesh half = Wigley{2000, 500, 2}.mesh(true);
  auto starved = hull::Slicer::mirrored({hull::waterline(3'000'000)}, 100'000);
  EXPECT(throws<std::bad_alloc>([&] { (void)starved.push(half); }));
  EXPECT(is_lost(starved));
}

static void failures_are_exceptions() {
  EXPECT(throws<std::invalid_argument>([] { hull::Slicer({hull::station(0), {{0, 0, 0}, 1}}); }));

  EXPECT(throws<std::invalid_argument>([] { hull::Slicer(planes, {{{0, 0, 0}, 1}}); }));

  hull::Slicer starved(planes, 100'000);
  EXPECT(throws<std::bad_alloc>([&] { (void)starved.push(whole_mesh()); }));
  EXPECT(throws<std::logic_error>([&] { (void)starved.report(); }));

  EXPECT(throws<std::invalid_argument>([] { hull::Slicer::mirrored({{{0, 0, 0}, 1}}); }));
  EXPECT(throws<std::invalid_argument>([] { hull::Slicer::mirrored(planes, {{{0, 0, 0}, 1}}); }));
  EXPECT(throws<std::bad_alloc>([] { hull::Slicer::mirrored(planes, 100); }));
}

static void empty_input_and_moves_are_fine() {
  hull::Slicer slicer(Planes{});
  EXPECT(slicer.push(whole_mesh()).empty() && slicer.report().empty());

  slicer = hull::Slicer(planes);
  EXPECT(slicer.push(nullptr, 0).empty() && slicer.report()[0].area == 0.0);
}

int main() {
  areas_match_the_smooth_hull();
  order_and_other_threads_change_nothing();
  a_hole_is_reported_until_it_is_patched();
  a_plane_can_be_on_the_grid_or_between_its_points();
  no_integer_moves_a_plane();
  an_undecked_hull_has_the_figures_of_a_decked_one();
  a_section_binds_as_four_members_and_can_be_made_from_four();
  the_planes_the_waters_and_the_limit_can_be_in_braces();
  a_half_gives_the_answers_of_its_whole_hull();
  a_refused_push_leaves_the_slicer_as_it_was();
  one_large_push_of_a_half_is_never_copied_whole();
  a_half_that_is_moved_goes_on_in_its_new_place();
  a_half_that_runs_out_of_memory_is_lost();
  failures_are_exceptions();
  empty_input_and_moves_are_fine();
  std::puts("The C++ tests passed.");
}
