// Streams a large hull through a slicer that has far less memory than the mesh would take.
// An argument sets the number of columns, each of which has 4,002 triangles.
#include <chrono>
#include <cstdio>
#include <cstdlib>
#include <numeric>

#include "slicer.hpp"
#include "testing.hpp"
#include "wigley.hpp"

// Pushes every triangle once, `stride` apart, and returns each section's area, and then its figures.
static std::vector<double> stream(const char *title, Wigley wigley, const Planes &planes,
                                  int64_t stride, size_t memory_limit, const Planes &waters = {}) {
  int64_t count = wigley.triangle_count();
  while (std::gcd(stride, count) != 1) stride++;

  hull::Slicer slicer(planes, waters, memory_limit);
  Mesh batch;
  std::chrono::duration<double> time{};
  size_t outline_count = 0, point_count = 0;
  for (int64_t done = 0, number = 0; done < count; batch.clear()) {
    for (; done < count && batch.size() < 4096; done++, number = (number + stride) % count) {
      batch.push_back(wigley.triangle(number));
    }
    auto start = std::chrono::steady_clock::now();
    for (const auto &outline : slicer.push(batch)) {
      outline_count++;
      point_count += outline.points.size();
    }
    time += std::chrono::steady_clock::now() - start;
  }

  std::printf("%s: %.1fM triangles, %zu planes and %.1fM points in %.2f s, within %zu MB\n", title,
              count / 1e6, planes.size(), point_count / 1e6, time.count(), memory_limit >> 20);
  EXPECT(outline_count == planes.size());

  std::vector<double> numbers;
  for (const auto &section : slicer.report()) {
    numbers.push_back(section.area.value());
    for (const auto &figures : section.immersed) {
      auto [area, centroid, girth] = figures.value();
      numbers.insert(numbers.end(), {area, centroid.value().y, centroid.value().z, girth});
    }
  }
  return numbers;
}

int main(int argc, char **argv) {
  Wigley wigley{argc > 1 ? std::atoll(argv[1]) : 5000, 1000};

  Planes planes;
  for (int64_t n = 1; n < 100; n++) planes.push_back(hull::station(Wigley::length * n / 100 + n % 2));
  for (int64_t n = 1; n <= 10; n++) planes.push_back(hull::waterline(Wigley::depth * n / 10 - n % 2));
  for (int64_t n = -4; n <= 4; n++) planes.push_back(hull::buttock(Wigley::beam * n / 10));

  // The limits grow with the outlines, and not with the mesh, which at 5,000 columns is 720 MB.
  size_t columns = wigley.columns;
  auto in_order = stream("Stern to bow", wigley, planes, 1, (2 << 20) + columns * 4'000);
  auto scattered = stream("Scattered", wigley, planes, wigley.triangle_count() * 0.618, (50 << 20) + columns * 10'000);
  EXPECT(scattered == in_order);

  for (size_t n = 0; n < 99; n++) {
    EXPECT(std::abs(in_order[n] / Wigley::station_area(planes[n].offset) - 1) <= 1e-4);
  }

  // The stations' outlines would take 7 MB if they were kept for the waters.
  planes.resize(99);
  Planes waters;
  for (int64_t n = 1; n <= 50; n++) waters.push_back(hull::waterline(Wigley::depth * n / 50 - n % 2));
  auto figures = stream("Fifty waters", wigley, planes, 1, 4 << 20, waters);
  EXPECT(figures == stream("Scattered", wigley, planes, wigley.triangle_count() * 0.618, 50 << 20, waters));
  for (size_t n = 0; n < 99; n++) {
    for (size_t k = 0; k < 50; k++) {
      double draft = double(waters[k].offset) / Wigley::depth, part = draft * draft * (3 - draft) / 2;
      EXPECT(std::abs(figures[201 * n + 1 + 4 * k] / in_order[n] / part - 1) <= 1e-4);
    }
  }
}
