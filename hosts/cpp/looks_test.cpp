// Asks for the curves or the report part way through a pass, under memory limits that the look may not fit in.
#include <algorithm>
#include <cstdio>
#include <cstdlib>

#include "slicer.hpp"
#include "testing.hpp"
#include "wigley.hpp"

// If this isn't negative, `new` fails after that many more calls.
static long allocations_left = -1;

void *operator new(size_t size) {
  void *block = allocations_left >= 0 && allocations_left-- == 0 ? nullptr : std::malloc(size);
  if (!block) throw std::bad_alloc();
  return block;
}

[[gnu::noinline]] void operator delete(void *block) noexcept { std::free(block); }
[[gnu::noinline]] void operator delete(void *block, size_t) noexcept { std::free(block); }

using Numbers = std::vector<double>;

static void add(Numbers &numbers, const std::vector<hull::Outline> &outlines) {
  for (const auto &outline : outlines) {
    numbers.insert(numbers.end(), {double(outline.plane), outline.area});
    for (auto [x, y, z] : outline.points) numbers.insert(numbers.end(), {x, y, z});
  }
}

static void add(Numbers &numbers, const std::vector<hull::Section> &sections) {
  for (const auto &section : sections) {
    numbers.insert(numbers.end(), {section.area.value(), double(section.outline_count)});
    auto [area, centroid, girth] = section.immersed.at(0).value();
    numbers.insert(numbers.end(), {area, centroid.value().y, centroid.value().z, girth});
  }
}

static const Planes planes = Wigley::stations(30), waters = {hull::waterline(3'000'000)};

// Returns whether the look had the memory that it needed.
static bool look(hull::Slicer &slicer, bool wants_curves) try {
  wants_curves ? (void)slicer.curves() : (void)slicer.report();
  return true;
} catch (const std::bad_alloc &) {
  return false;
}

// A shuffled hull, or its half, that's cut at 30 stations.
struct Job {
  Mesh mesh;
  bool is_half;

  Job(Wigley wigley, bool half) : mesh(shuffled(wigley.mesh(half))), is_half(half) {}

  // Calls `between` before each push, and tells it if that's halfway. Returns every number that the pass
  // gives, or nothing if it runs out of memory.
  template <class Action>
  std::optional<Numbers> pass(size_t limit, Action between) const try {
    auto slicer = slicer_for(is_half, planes, waters, limit);
    Numbers numbers;
    for (size_t at = 0; at < mesh.size(); at += 4096) {
      between(slicer, at / 4096 == mesh.size() / 8192);
      add(numbers, slicer.push(&mesh[at], std::min<size_t>(4096, mesh.size() - at)));
    }
    add(numbers, slicer.report());
    return numbers;
  } catch (const std::bad_alloc &) {
    return {};
  }

  std::optional<Numbers> pass(size_t limit) const {
    return pass(limit, [](auto &, bool) {});
  }
};

static void a_pass_finishes_with_looks_wherever_it_does_without() {
  Job job({2000, 500, 2}, false);
  int succeeded = 0, failed = 0;
  for (size_t limit = 3 << 20; limit <= 8 << 20; limit += 1 << 18) {
    auto expected = job.pass(limit);
    for (bool wants_curves : {true, false}) {
      for (int count : {1, 20}) {
        auto found = job.pass(limit, [&](auto &slicer, bool is_halfway) {
          for (int n = 0; is_halfway && n < count; n++) {
            (look(slicer, wants_curves) ? succeeded : failed) += expected.has_value();
          }
        });
        EXPECT(found == expected);
      }
    }
  }
  EXPECT(succeeded > 0 && failed > 0);  // The limits have to let some looks through, and stop others.
}

// Finds the least limit that a pass needs, to the byte, and then looks before every push.
static void looks_take_no_room_from_a_pass(const Job &job) {
  size_t too_little = 1, enough = 8 << 20;
  while (enough - too_little > 1) {
    size_t middle = (too_little + enough) / 2;
    (job.pass(middle) ? enough : too_little) = middle;
  }

  int succeeded = 0, failed = 0;
  auto look_both_ways = [&](auto &slicer, bool) {
    for (bool wants_curves : {true, false}) ++(look(slicer, wants_curves) ? succeeded : failed);
  };
  EXPECT(job.pass(enough, look_both_ways) == job.pass(0));
  EXPECT(!job.pass(too_little, look_both_ways));  // Nor do they give it any.
  EXPECT(succeeded > 0 && failed > 0);  // The limit has to let some looks through, and stop others.
}

// Each of a look's own allocations in C++ fails in turn.
static void a_look_can_fail_while_it_is_copied(const Job &job) {
  auto found = job.pass(0, [](auto &slicer, bool is_halfway) {
    if (!is_halfway) return;
    for (bool wants_curves : {true, false}) {
      long allowed = 0;
      do allocations_left = allowed++;
      while (!look(slicer, wants_curves));
      allocations_left = -1;
    }
  });
  EXPECT(found == job.pass(0));
}

// This does what README.md tells callers of plain C to, under each limit up to one that's enough.
static void a_bare_look_with_its_own_heap_leaves_the_slicer_alone() {
  Job job({300, 8, 2}, false);
  hull_Heap heap{};
  hull_SlicerOrZeroNormal made;
  hull_OutlineList closed;
  size_t half = job.mesh.size() / 2;
  auto push = [&](size_t at) {
    return hull_try_Slicer_push(&heap, &made.ok, {&job.mesh[at], half}, &closed) == hull_RETURNED;
  };
  EXPECT(hull_try_Slicer_new(&heap, {planes.data(), planes.size()}, &made) == hull_RETURNED && push(0));

  size_t held = heap.size, limit = 1;
  for (auto status = hull_OUT_OF_MEMORY; status == hull_OUT_OF_MEMORY; limit += 256) {
    hull_Heap look{};
    look.limit = limit;
    hull_CurveListList curves;
    status = hull_try_Slicer_curves(&look, &made.ok, &curves);
    hull_free_heap(&look);
    EXPECT(heap.size == held && (status == hull_RETURNED || status == hull_OUT_OF_MEMORY));
  }
  EXPECT(limit >= 1000 && push(half) && closed.size == 30);
  hull_free_heap(&heap);
}

int main() {
  a_pass_finishes_with_looks_wherever_it_does_without();
  for (bool is_half : {false, true}) {
    looks_take_no_room_from_a_pass(Job({500, 100, 2}, is_half));
    a_look_can_fail_while_it_is_copied(Job({300, 8, 2}, is_half));
  }
  a_bare_look_with_its_own_heap_leaves_the_slicer_alone();
  std::puts("Looking changed nothing.");
}
