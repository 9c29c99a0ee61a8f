// Asks for the curves or the report part way through a pass, under memory limits that the look may not fit in.
#include <algorithm>
#include <cstdio>
#include <random>

#include "slicer.hpp"
#include "wigley.hpp"

using Numbers = std::vector<double>;

static void add(Numbers &numbers, const std::vector<hull::Outline> &outlines) {
  for (const auto &outline : outlines) {
    numbers.insert(numbers.end(), {double(outline.plane), outline.area});
    for (auto [x, y, z] : outline.points) numbers.insert(numbers.end(), {x, y, z});
  }
}

static void add(Numbers &numbers, const std::vector<hull::Section> &sections) {
  for (const auto &section : sections) {
    numbers.insert(numbers.end(), {section.area.value(), double(section.outline_count)});
    auto [area, centroid, girth] = section.immersed.at(0).value();
    numbers.insert(numbers.end(), {area, centroid.value().y, centroid.value().z, girth});
  }
}

static std::vector<hull::Triangle> shuffled_mesh(Wigley wigley) {
  std::vector<hull::Triangle> mesh;
  for (int64_t n = 0; n < wigley.triangle_count(); n++) mesh.push_back(wigley.triangle(n));
  std::shuffle(mesh.begin(), mesh.end(), std::mt19937(1));
  return mesh;
}

static std::vector<hull::Plane> stations(int count) {
  std::vector<hull::Plane> planes;
  for (int n = 1; n <= count; n++) planes.push_back(hull::station(Wigley::length * n / (count + 1)));
  return planes;
}

static const std::vector<hull::Plane> waters = {hull::waterline(3'000'000)};

// Returns whether the look had the memory that it needed.
static bool look(hull::Slicer &slicer, bool wants_curves) try {
  wants_curves ? (void)slicer.curves() : (void)slicer.report();
  return true;
} catch (const std::bad_alloc &) {
  return false;
}

// Returns every number of a pass that calls `halfway` once, or nothing if the pass runs out of memory.
template <class Action>
static std::optional<Numbers> pass(const std::vector<hull::Triangle> &mesh, size_t limit, Action halfway) try {
  hull::Slicer slicer(stations(30), waters, limit);
  Numbers numbers;
  for (size_t at = 0; at < mesh.size(); at += 4096) {
    if (at / 4096 == mesh.size() / 8192) halfway(slicer);
    add(numbers, slicer.push(&mesh[at], std::min<size_t>(4096, mesh.size() - at)));
  }
  add(numbers, slicer.report());
  return numbers;
} catch (const std::bad_alloc &) {
  return {};
}

static void a_pass_finishes_with_looks_wherever_it_does_without() {
  auto mesh = shuffled_mesh({2000, 500, 2});
  int succeeded = 0, failed = 0;
  for (size_t limit = 3 << 20; limit <= 8 << 20; limit += 1 << 18) {
    auto expected = pass(mesh, limit, [](auto &) {});
    for (bool wants_curves : {true, false}) {
      for (int count : {1, 20}) {
        auto found = pass(mesh, limit, [&](auto &slicer) {
          for (int n = 0; n < count; n++) (look(slicer, wants_curves) ? succeeded : failed) += expected.has_value();
        });
        if (found != expected) throw std::runtime_error("a look changed the pass at " + std::to_string(limit));
      }
    }
  }
  if (!succeeded || !failed) throw std::runtime_error("the limits should let some looks through, and stop others");
}

int main() {
  a_pass_finishes_with_looks_wherever_it_does_without();
  std::puts("Looking changed nothing.");
}
