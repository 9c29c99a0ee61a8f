// Streams boxes whose decks have long seams of slivers, with memory for only a few of those decks.
// Arguments set the number of boxes, and their width.
#include <cstdio>
#include <cstdlib>

#include "slicer.hpp"

// One half of its deck is a single triangle, and the other is a fan. Slivers seal the diagonal.
static std::vector<hull::Triangle> box(int32_t width, int32_t bottom, int32_t deck) {
  hull::Point low[] = {{0, 0, bottom}, {width, 0, bottom}, {width, width, bottom}, {0, width, bottom}};
  hull::Point high[] = {{0, 0, deck}, {width, 0, deck}, {width, width, deck}, {0, width, deck}};
  std::vector<hull::Triangle> mesh = {{low[0], low[2], low[1]}, {low[0], low[3], low[2]}};
  for (int at = 0; at < 4; at++) {
    int next = (at + 1) % 4;
    mesh.push_back({low[at], low[next], high[next]});
    mesh.push_back({low[at], high[next], high[at]});
  }

  mesh.push_back({high[0], high[1], high[2]});
  for (int32_t i = 0; i < width; i++) mesh.push_back({{i, i, deck}, {i + 1, i + 1, deck}, high[3]});
  for (int32_t i = 1; i < width; i++) mesh.push_back({high[0], {i + 1, i + 1, deck}, {i, i, deck}});
  return mesh;
}

int main(int argc, char **argv) {
  int32_t count = argc > 2 ? std::atoi(argv[1]) : 200, width = argc > 2 ? std::atoi(argv[2]) : 2001;
  std::vector<hull::Plane> planes;
  for (int32_t k = 0; k < count; k++) planes.push_back(hull::waterline(4 * k + 2));

  hull::Slicer slicer(planes, size_t(4'000'000) * width / 2001);
  for (int32_t k = 0; k < count; k++) {
    auto outlines = slicer.push(box(width, 4 * k, 4 * k + 2));
    if (outlines.size() != 1 || outlines[0].points.size() != 4) throw std::runtime_error("a deck isn't one square");
  }
  for (const auto &section : slicer.report()) {
    if (section.area != double(width) * width) throw std::runtime_error("a deck's area is wrong");
  }
  std::puts("The seams' memory was freed.");
}
