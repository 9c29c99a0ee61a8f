// Times the slicer on a large Wigley hull. The time leaves out making the triangles. The digest covers
// every number that comes back, and the push that gave it, so that two builds can be compared.
#include <sys/resource.h>

#include <algorithm>
#include <chrono>
#include <cstdio>
#include <cstdlib>
#include <cstring>
#include <string_view>

#include "slicer.hpp"
#include "testing.hpp"
#include "wigley.hpp"

static const char usage[] =
    "usage: bench ordered|patches|scattered COLUMNS ROWS PLANKS [BATCH [WATERS [undecked|half|doubled [STATIONS]]]]\n"
    "half pushes one side to a mirrored slicer, and doubled writes out its images. Both need PLANKS to be even.\n"
    "With STATIONS, that many take the place of the 273 planes.\n";

// Every fourth station and waterline runs through a row of vertices, and the last waterline is the
// deck. The others are spaced unevenly.
static Planes lines_plan(Wigley wigley) {
  Planes planes;
  for (int64_t n = 1; n <= 200; n++) {
    int64_t on_row = Wigley::length * (wigley.columns * n / 201) / wigley.columns;
    planes.push_back(hull::station(n % 4 ? Wigley::length * n / 201 + n * n * 7919 % 200'000 : on_row));
  }
  for (int64_t n = 1; n <= 40; n++) {
    int64_t on_row = Wigley::depth * (wigley.rows * n / 40) / wigley.rows;
    planes.push_back(hull::waterline(n % 4 ? Wigley::depth * n / 40 + n * n * 7919 % 50'000 : on_row));
  }
  for (int64_t n = -10; n <= 10; n++) planes.push_back(hull::buttock(n * 450'000 + n * n * n * 101));
  for (int n = 1; n <= 12; n++) {  // Heeled by 2.5 to 30 degrees, with a little trim.
    double heel = n * 2.5 * M_PI / 180;
    int32_t x = 500 * n, y = int32_t(1e6 * std::sin(heel)), z = int32_t(1e6 * std::cos(heel));
    planes.push_back({{x, y, z}, x * Wigley::length / 2 + z * int64_t(4'000'000)});
  }
  return planes;
}

// The drafts go up to the deck. Every other water is heeled by up to 30 degrees, with a little trim.
static Planes drafts(int count) {
  Planes waters;
  for (int n = 1; n <= count; n++) {
    int32_t x = n % 2 * 500 * (n % 7), y = n % 2 * 50'000 * (n % 12), z = 1'000'000;
    waters.push_back({{x, y, z}, x * Wigley::length / 2 + z * (Wigley::depth * n / count)});
  }
  return waters;
}

// Visits each number below the count once, in an order that looks random, without storing them.
template <class Visit>
static void visit_shuffled(uint64_t count, Visit visit) {
  int bits = 2;
  while (count >> bits) bits++;
  for (uint64_t n = 0, mask = (uint64_t(1) << bits) - 1; n <= mask; n++) {
    uint64_t mixed = n;
    for (int round = 0; round < 3; round++) {
      mixed = (mixed * 0x9e3779b97f4a7c15 + 1) & mask;
      mixed ^= mixed >> bits / 2;
    }
    if (mixed < count) visit(int64_t(mixed));
  }
}

// Visits the triangles' numbers in shuffled squares of 288.
template <class Visit>
static void in_patches(Wigley wigley, Visit visit) {
  int64_t side = 12, ring_size = wigley.ring_size(), around = (ring_size + side - 1) / side;
  visit_shuffled((wigley.columns + side - 1) / side * around, [&](int64_t patch) {
    int64_t first_column = patch / around * side, first_step = patch % around * side;
    for (int64_t column = first_column; column < std::min(first_column + side, wigley.columns); column++) {
      for (int64_t n = 2 * first_step; n < 2 * std::min(first_step + side, ring_size); n++) {
        visit(2 * column * ring_size + n);
      }
    }
  });
}

static hull::Triangle image_of(hull::Triangle t) {
  return {{t.a.x, -t.a.y, t.a.z}, {t.c.x, -t.c.y, t.c.z}, {t.b.x, -t.b.y, t.b.z}};
}

struct Digest {
  uint64_t value = 0;

  void add(std::initializer_list<double> numbers) {
    for (double number : numbers) {
      uint64_t bits;
      std::memcpy(&bits, &number, sizeof bits);
      value = (value ^ value >> 29 ^ bits) * 0x9e3779b97f4a7c15;
    }
  }
};

int main(int argc, char **argv) {
  std::string_view order = 5 <= argc && argc <= 9 ? argv[1] : "";
  std::string_view shape = argc > 7 ? argv[7] : "";
  bool is_decked = shape != "undecked", is_half = shape == "half", is_doubled = shape == "doubled";
  if ((order != "ordered" && order != "patches" && order != "scattered") ||
      (argc > 7 && is_decked && !is_half && !is_doubled)) {
    std::fputs(usage, stderr);
    return 2;
  }
  Wigley wigley{std::atoll(argv[2]), std::atoll(argv[3]), std::atoll(argv[4])};
  size_t batch_size = argc > 5 ? std::atoll(argv[5]) : 4096;

  std::chrono::duration<double> time{};
  auto timed = [&](auto call) {
    auto start = std::chrono::steady_clock::now();
    auto result = call();
    time += std::chrono::steady_clock::now() - start;
    return result;
  };

  auto planes = argc > 8 ? Wigley::stations(std::atoi(argv[8])) : lines_plan(wigley);
  auto waters = drafts(argc > 6 ? std::atoi(argv[6]) : 0);
  auto slicer = timed([&] { return slicer_for(is_half, planes, waters); });
  Mesh batch;
  Digest digest;
  size_t taken = 0, push_count = 0, point_count = 0;
  auto push = [&] {
    for (const auto &outline : timed([&] { return slicer.push(batch); })) {
      digest.add({double(push_count), double(outline.plane), outline.area});
      for (auto [x, y, z] : outline.points) digest.add({x, y, z});
      point_count += outline.points.size();
    }
    push_count++;
    batch.clear();
  };
  auto visit = [&](int64_t number) {
    if (!is_decked && wigley.is_in_deck(number)) return;
    if ((is_half || is_doubled) && !wigley.is_in_half(number)) return;
    hull::Triangle t = wigley.triangle(number);
    if (!is_doubled) batch.push_back(t);
    else if (t.a.y || t.b.y || t.c.y) batch.insert(batch.end(), {t, image_of(t)});  // A few at the ends are in y = 0.
    if (++taken % batch_size == 0) push();
  };

  if (order == "scattered") visit_shuffled(wigley.triangle_count(), visit);
  else if (order == "patches") in_patches(wigley, visit);
  else for (int64_t n = 0; n < wigley.triangle_count(); n++) visit(n);
  push();
  for (const auto &section : timed([&] { return slicer.report(); })) {
    if (is_decked) digest.add({section.area.value(), double(section.outline_count)});
    for (const auto &figures : section.immersed) {
      if (figures) digest.add({figures->area, figures->girth});
      if (figures && figures->centroid) digest.add({figures->centroid->x, figures->centroid->y, figures->centroid->z});
    }
  }

  rusage used;
  getrusage(RUSAGE_SELF, &used);
  std::printf("%-9s %.4gM triangles, %.3gM points: %.4g s, peak %ld MB, digest %016llx\n", argv[1],
              wigley.triangle_count() / 1e6, point_count / 1e6, time.count(), used.ru_maxrss >> 10,
              static_cast<unsigned long long>(digest.value));
}
