// A small caller. It reads triangles from standard input, nine integers to a line, and prints each
// outline as it closes, and then each section. It exits with 1 if a section is open, and with 2 if
// it couldn't do the job.
#include <algorithm>
#include <charconv>
#include <cstdio>
#include <iostream>
#include <string_view>

#include "slicer.hpp"

static const char usage[] =
    "usage: sections PLANE... [--mirror] [--curves] [--water PLANE]... < TRIANGLES\n"
    "A plane is x=D, y=D, z=D, or A,B,C=D for the points where Ax + By + Cz = D.\n"
    "A water is on the side of its plane where that sum is less.\n"
    "With --mirror, the triangles are the half of a hull where y is 0 or more.\n";

struct Options {
  std::vector<hull::Plane> planes, waters;
  std::vector<const char *> plane_names, water_names;  // As they were typed.
  bool is_mirrored = false, wants_curves = false;
};

// Each of these consumes the start of the text, and returns whether that was what it wanted.
static bool skip(std::string_view &text, std::string_view prefix) {
  if (text.substr(0, prefix.size()) != prefix) return false;
  text.remove_prefix(prefix.size());
  return true;
}

static bool skip_blanks(std::string_view &text) {
  size_t count = std::min(text.find_first_not_of(" \t\r"), text.size());
  text.remove_prefix(count);
  return count > 0;
}

template <class Integer>
static bool read(std::string_view &text, Integer &number) {
  auto [end, error] = std::from_chars(text.data(), text.data() + text.size(), number);
  text.remove_prefix(end - text.data());
  return error == std::errc();
}

static std::optional<hull::Plane> parse_plane(std::string_view text) {
  hull::Plane plane{};
  auto &[x, y, z] = plane.normal;
  if (skip(text, "x")) x = 1;
  else if (skip(text, "y")) y = 1;
  else if (skip(text, "z")) z = 1;
  else if (!(read(text, x) && skip(text, ",") && read(text, y) && skip(text, ",") && read(text, z))) return {};

  if (!skip(text, "=") || !read(text, plane.offset) || !text.empty()) return {};
  return plane;
}

static std::optional<hull::Triangle> parse_triangle(std::string_view text) {
  hull::Triangle triangle;
  for (hull::Point *corner : {&triangle.a, &triangle.b, &triangle.c}) {
    for (int32_t *coordinate : {&corner->x, &corner->y, &corner->z}) {
      if (!read(text, *coordinate) || !(text.empty() || skip_blanks(text))) return {};
    }
  }
  if (!text.empty()) return {};
  return triangle;
}

// Returns nothing if the arguments are wrong.
static std::optional<Options> parse_options(int argc, char **argv) {
  Options options;
  for (int i = 1; i < argc; i++) {
    if (std::string_view(argv[i]) == "--mirror") {
      options.is_mirrored = true;
      continue;
    }
    if (std::string_view(argv[i]) == "--curves") {
      options.wants_curves = true;
      continue;
    }
    bool is_water = std::string_view(argv[i]) == "--water";
    if (is_water && ++i == argc) return {};

    auto plane = parse_plane(argv[i]);
    if (!plane) {
      std::fprintf(stderr, "sections: %s isn't a plane\n", argv[i]);
      return {};
    }
    (is_water ? options.waters : options.planes).push_back(*plane);
    (is_water ? options.water_names : options.plane_names).push_back(argv[i]);
  }
  if (options.planes.empty()) return {};
  return options;
}

static void print_points(const std::vector<hull::Position> &points) {
  for (auto [x, y, z] : points) std::printf(" %.15g,%.15g,%.15g", x, y, z);
  std::printf("\n");
}

static void print_outlines(const std::vector<hull::Outline> &outlines, const std::vector<const char *> &names) {
  for (const auto &outline : outlines) {
    std::printf("%s: outline of area %.15g:", names[outline.plane], outline.area);
    print_points(outline.points);
  }
}

static void print_section(const hull::Section &section, const char *name) {
  if (section.area) std::printf("%s: area %.15g\n", name, *section.area);
  else std::printf("%s: open, so it has no area\n", name);

  for (const auto &[at, edge, tip] : section.loose_ends) {
    std::printf("  a chain %s at %.15g,%.15g,%.15g, on the edge from %d,%d,%d to %d,%d,%d\n",
                tip == hull_Tip_start ? "starts" : "ends", at.x, at.y, at.z, edge.upper.x, edge.upper.y,
                edge.upper.z, edge.lower.x, edge.lower.y, edge.lower.z);
  }
}

static void print_curves(const std::vector<hull::Curve> &curves) {
  for (const auto &curve : curves) {
    std::printf("  a curve:");
    print_points(curve.points);
  }
}

static void print_immersed(const std::optional<hull::Immersed> &figures, const char *name) {
  if (!figures) {
    std::printf("  under %s: open, so it has no figures\n", name);
    return;
  }
  std::printf("  under %s: area %.15g, ", name, figures->area);
  if (auto at = figures->centroid) std::printf("centroid %.15g,%.15g,%.15g, ", at->x, at->y, at->z);
  std::printf("girth %.15g\n", figures->girth);
}

// Returns whether every section is closed.
static bool slice_input(const Options &options) {
  const auto &names = options.plane_names;
  auto slicer = options.is_mirrored ? hull::Slicer::mirrored(options.planes, options.waters)
                                    : hull::Slicer(options.planes, options.waters);
  std::vector<hull::Triangle> batch;
  std::vector<size_t> line_numbers;  // One for each triangle in the batch.
  auto push = [&] {
    try {
      print_outlines(slicer.push(batch), names);
    } catch (const hull::NegativeY &refusal) {
      throw std::runtime_error("line " + std::to_string(line_numbers[refusal.triangle]) +
                               " has a corner with y below 0");
    }
    batch.clear();
    line_numbers.clear();
  };

  std::string line;
  for (size_t number = 1; std::getline(std::cin, line); number++) {
    std::string_view text = line;
    skip_blanks(text);
    if (text.empty() || text[0] == '#') continue;

    auto triangle = parse_triangle(text);
    if (!triangle) throw std::runtime_error("line " + std::to_string(number) + " isn't nine 32-bit integers");
    batch.push_back(*triangle);
    line_numbers.push_back(number);
    if (batch.size() == 4096) push();
  }
  if (std::cin.bad()) throw std::runtime_error("couldn't read the triangles");
  push();

  std::vector<std::vector<hull::Curve>> curves;
  if (options.wants_curves) curves = slicer.curves();

  bool is_closed = true;
  for (const auto &section : slicer.report()) {
    print_section(section, names[section.plane]);
    if (options.wants_curves) print_curves(curves[section.plane]);
    for (size_t i = 0; i < options.waters.size(); i++) print_immersed(section.immersed[i], options.water_names[i]);
    if (!section.area) is_closed = false;
  }
  if (std::fflush(stdout) != 0 || std::ferror(stdout)) throw std::runtime_error("couldn't write the sections");
  return is_closed;
}

int main(int argc, char **argv) try {
  std::ios::sync_with_stdio(false);
  auto options = parse_options(argc, argv);
  if (!options) {
    std::fputs(usage, stderr);
    return 2;
  }
  return slice_input(*options) ? 0 : 1;
} catch (const std::exception &error) {
  std::fprintf(stderr, "sections: %s\n", error.what());
  return 2;
}
