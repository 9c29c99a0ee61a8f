// The slicer as a C++17 class. It owns the library's handle, and returns ordinary C++ values.
// The generated hull.h describes each field.
#pragma once

#include <cstddef>
#include <cstdint>
#include <limits>
#include <memory>
#include <new>
#include <optional>
#include <stdexcept>
#include <string>
#include <tuple>
#include <type_traits>
#include <utility>
#include <vector>

// Without this the C types are hidden symbols, and GCC warns about every struct that holds one.
#ifndef STET_HIDES_NOTHING
#define STET_HIDES_NOTHING
#endif
#include "hull.h"

namespace hull {

using Point = hull_Point;
using Triangle = hull_Triangle;
using Plane = hull_Plane;
using Position = hull_Position;
using LooseEnd = hull_LooseEnd;

// A plane's place along an axis. It takes an integer of any type, where an int64_t would also take a
// fraction, and drop it. It throws std::invalid_argument if the integer doesn't fit in an int64_t.
struct Offset {
  template <class Number>
  Offset(const Number &number) : value(number) {
    auto asked = +number;  // An enum, or a class that stands for a number, becomes that number.
    static_assert(std::numeric_limits<decltype(asked)>::is_integer,
                  "station, buttock and waterline take an integer. For a plane between grid points, "
                  "scale its normal: hull::Plane{{2, 0, 0}, 5} is x = 2.5");
    if (decltype(asked)(value) != asked || (value > 0) != (asked > 0)) {
      throw std::invalid_argument("a plane's offset doesn't fit in an int64_t");
    }
  }

  int64_t value;
};

inline Plane station(Offset x) { return {{1, 0, 0}, x.value}; }
inline Plane buttock(Offset y) { return {{0, 1, 0}, y.value}; }
inline Plane waterline(Offset z) { return {{0, 0, 1}, z.value}; }

struct Outline {
  size_t plane;
  std::vector<Position> points;
  double area;
};

struct Curve {
  std::vector<Position> points;
};

struct Immersed {
  double area;
  std::optional<Position> centroid;  // Empty if the area is zero.
  double girth;
};

// A structured binding takes just the first four members, as in
// `auto [plane, area, outline_count, loose_ends] = section`, and braces that make one can leave out the
// fifth. The end of this file arranges the binding.
struct Section {
  size_t plane;
  std::optional<double> area;  // Empty if there are loose ends.
  size_t outline_count;
  std::vector<LooseEnd> loose_ends;
  // One for each water, which is empty if a loose end is under that water.
  std::vector<std::optional<Immersed>> immersed = {};
};

// What a mirrored slicer throws for a push that it refuses.
struct NegativeY : std::invalid_argument {
  explicit NegativeY(size_t place)
      : std::invalid_argument("triangle " + std::to_string(place) + " has a corner with y below 0"), triangle(place) {}

  size_t triangle;  // The first such triangle's place in that push, counting from 0.
};

// Use a Slicer on one thread at a time. Separate ones share nothing.
//
// A call that runs out of memory throws std::bad_alloc. If it's a push, the work so far is then lost, so
// later calls throw std::logic_error and don't report on part of a mesh. So do calls after a move.
//
// `report` and `curves` need room under the limit too, beside what the slicer holds. But whether they
// return or throw, they leave the slicer as it was, with as much room.
class Slicer {
 public:
  // Throws std::invalid_argument if a normal is zero. `memory_limit` is in bytes, and 0 means none.
  explicit Slicer(const std::vector<Plane> &planes, size_t memory_limit = 0)
      : Slicer(planes, std::vector<Plane>(), memory_limit) {}

  // The report then gives what's under each water too. A water's normal points up, into the air.
  explicit Slicer(const std::vector<Plane> &planes, const std::vector<Plane> &waters, size_t memory_limit = 0)
      : handle_(std::make_unique<Whole>(planes, waters, memory_limit)) {}

  // Makes a slicer that takes just the half where y is 0 or more, and answers for that half together with
  // its image in y = 0. The planes and waters aren't mirrored. A triangle that lies in y = 0 is left out,
  // whether it's part of a wall or of a fin of no thickness.
  static Slicer mirrored(const std::vector<Plane> &planes, size_t memory_limit = 0) {
    return mirrored(planes, std::vector<Plane>(), memory_limit);
  }

  static Slicer mirrored(const std::vector<Plane> &planes, const std::vector<Plane> &waters, size_t memory_limit = 0) {
    return Slicer(std::make_unique<Half>(planes, waters, memory_limit));
  }

  // Returns the outlines that these triangles close. The triangles can be freed afterward. A mirrored
  // slicer throws NegativeY if a corner has y below 0. It has then taken none of them, and can go on.
  [[nodiscard]] std::vector<Outline> push(const Triangle *triangles, size_t count) {
    auto handle = take_handle();
    static_assert(sizeof(Triangle) == 9 * sizeof(int32_t));
    hull_OutlineListOrNegativeY pushed;
    check(handle->push({reinterpret_cast<const int32_t *>(triangles), 9 * count}, &pushed));
    if (pushed.kind == hull_OutlineListOrNegativeY_failed) {
      handle_ = std::move(handle);
      throw NegativeY(size_t(pushed.failed.triangle));
    }

    // Each outline is freed once it's copied, so that the next copy can have its memory.
    hull_OutlineList &closed = pushed.ok;
    std::vector<Outline> outlines;
    for (size_t i = 0; i < closed.size; i++) {
      hull_Outline &outline = closed.data[i];
      outlines.push_back({size_t(outline.plane), to_vector(outline.points), outline.area});
      check(hull_try_drop_Outline(&handle->heap, &outline));
    }
    closed.size = 0;
    check(hull_try_drop_OutlineList(&handle->heap, &closed));
    handle_ = std::move(handle);
    return outlines;
  }

  [[nodiscard]] std::vector<Outline> push(const std::vector<Triangle> &triangles) {
    return push(triangles.data(), triangles.size());
  }

  // Returns a section for each plane, in the planes' order.
  [[nodiscard]] std::vector<Section> report() {
    Handle &handle = live_handle();
    Heap look(handle.heap.room());
    hull_SectionList found;
    check(handle.report(&look, &found));

    std::vector<Section> sections;
    for (size_t i = 0; i < found.size; i++) {
      const hull_Section &section = found.data[i];
      auto area = section.area.is_some ? std::optional(section.area.value) : std::nullopt;
      sections.push_back(
          {size_t(section.plane), area, size_t(section.outline_count), to_vector(section.loose_ends)});
      for (size_t k = 0; k < section.immersed.size; k++) {
        sections.back().immersed.push_back(to_optional(section.immersed.data[k]));
      }
    }
    return sections;
  }

  // Returns each plane's curves, in the planes' order: one from each loose start, and then any outlines
  // that are waiting for those.
  [[nodiscard]] std::vector<std::vector<Curve>> curves() {
    Handle &handle = live_handle();
    Heap look(handle.heap.room());
    hull_CurveListList found;
    check(handle.curves(&look, &found));

    std::vector<std::vector<Curve>> curves(found.size);
    for (size_t i = 0; i < found.size; i++) {
      for (size_t k = 0; k < found.data[i].size; k++) curves[i].push_back({to_vector(found.data[i].data[k].points)});
    }
    return curves;
  }

 private:
  // A call that stops loses all of its heap, and one that returns may leave the heap larger. So a call
  // that only reads the slicer gets a heap of its own.
  struct Heap : hull_Heap {
    explicit Heap(size_t memory_limit) : hull_Heap{} { limit = memory_limit; }
    Heap(const Heap &) = delete;
    ~Heap() { hull_free_heap(this); }  // This frees every value that was made with it.

    // Returns what's left of its limit, as a limit for another heap. Only no limit is 0.
    size_t room() const { return limit == 0 ? 0 : size < limit ? limit - size : 1; }
  };

  // One of the library's two kinds of slicer, with the heap that it lives in. They differ only in which
  // C functions they call.
  struct Handle {
    explicit Handle(size_t memory_limit) : heap(memory_limit) {}
    virtual ~Handle() = default;

    virtual hull_TryStatus push(hull_I32Slice coordinates, hull_OutlineListOrNegativeY *pushed) = 0;
    virtual hull_TryStatus report(Heap *look, hull_SectionList *found) = 0;
    virtual hull_TryStatus curves(Heap *look, hull_CurveListList *found) = 0;

    Heap heap;
  };

  struct Whole final : Handle {
    Whole(const std::vector<Plane> &planes, const std::vector<Plane> &waters, size_t memory_limit)
        : Handle(memory_limit) {
      hull_SlicerOrZeroNormalOrZeroWaterNormal made;
      check(hull_try_Slicer_with_waters(&heap, {planes.data(), planes.size()}, {waters.data(), waters.size()}, &made));
      if (made.kind == hull_SlicerOrZeroNormalOrZeroWaterNormal_failed) throw zero_normal(made.failed);
      slicer = made.ok;
    }

    hull_TryStatus push(hull_I32Slice coordinates, hull_OutlineListOrNegativeY *pushed) override {
      pushed->kind = hull_OutlineListOrNegativeY_ok;  // It refuses nothing.
      return hull_try_Slicer_push_coordinates(&heap, &slicer, coordinates, &pushed->ok);
    }

    hull_TryStatus report(Heap *look, hull_SectionList *found) override {
      return hull_try_Slicer_report(look, &slicer, found);
    }

    hull_TryStatus curves(Heap *look, hull_CurveListList *found) override {
      return hull_try_Slicer_curves(look, &slicer, found);
    }

    hull_Slicer slicer;
  };

  struct Half final : Handle {
    Half(const std::vector<Plane> &planes, const std::vector<Plane> &waters, size_t memory_limit)
        : Handle(memory_limit) {
      hull_HalfSlicerOrZeroNormalOrZeroWaterNormal made;
      check(hull_try_HalfSlicer_new(&heap, {planes.data(), planes.size()}, {waters.data(), waters.size()}, &made));
      if (made.kind == hull_HalfSlicerOrZeroNormalOrZeroWaterNormal_failed) throw zero_normal(made.failed);
      slicer = made.ok;
    }

    hull_TryStatus push(hull_I32Slice coordinates, hull_OutlineListOrNegativeY *pushed) override {
      return hull_try_HalfSlicer_push_coordinates(&heap, &slicer, coordinates, pushed);
    }

    hull_TryStatus report(Heap *look, hull_SectionList *found) override {
      return hull_try_HalfSlicer_report(look, &slicer, found);
    }

    hull_TryStatus curves(Heap *look, hull_CurveListList *found) override {
      return hull_try_HalfSlicer_curves(look, &slicer, found);
    }

    hull_HalfSlicer slicer;
  };

  // It's a template so that a caller's empty braces, as in `Slicer({})`, can only mean no planes.
  template <class Kind>
  explicit Slicer(std::unique_ptr<Kind> handle) : handle_(std::move(handle)) {}

  Handle &live_handle() {
    if (!handle_) throw std::logic_error("this slicer was moved, or lost in an earlier failure");
    return *handle_;
  }

  // A push holds the handle while it runs and puts it back last, so any exception but a refusal frees it.
  std::unique_ptr<Handle> take_handle() {
    live_handle();
    return std::move(handle_);
  }

  static void check(hull_TryStatus status) {
    if (status == hull_OUT_OF_MEMORY) throw std::bad_alloc();
    if (status != hull_RETURNED) throw std::runtime_error(hull_stopped());
  }

  static std::invalid_argument zero_normal(const hull_ZeroNormalOrZeroWaterNormal &failed) {
    std::string name = failed.kind == hull_ZeroNormalOrZeroWaterNormal_ZeroNormal
                           ? "plane " + std::to_string(failed.ZeroNormal.plane)
                           : "water " + std::to_string(failed.ZeroWaterNormal.water);
    return std::invalid_argument(name + " has a zero normal");
  }

  template <class List>
  static auto to_vector(const List &list) -> std::vector<std::decay_t<decltype(*list.data)>> {
    return {list.data, list.data + list.size};
  }

  static std::optional<Immersed> to_optional(const hull_ImmersedOrNone &found) {
    if (!found.is_some) return {};
    const auto &[area, centroid, girth] = found.value;
    return Immersed{area, centroid.is_some ? std::optional(centroid.value) : std::nullopt, girth};
  }

  std::unique_ptr<Handle> handle_;
};

// The rest of this file makes a Section bind as four members, which leaves out `immersed`. A structured
// binding asks std::tuple_size how many there are, std::tuple_element for their types, and `get` for each.
template <size_t n, class Any, class = std::enable_if_t<std::is_same_v<std::decay_t<Any>, Section>>>
auto &&get(Any &&section) {
  auto members = std::tuple(&Section::plane, &Section::area, &Section::outline_count, &Section::loose_ends);
  return std::forward<Any>(section).*std::get<n>(members);
}

}  // namespace hull

template <>
struct std::tuple_size<hull::Section> : std::integral_constant<size_t, 4> {};

template <size_t n>
struct std::tuple_element<n, hull::Section> : std::decay<decltype(hull::get<n>(hull::Section{}))> {};
