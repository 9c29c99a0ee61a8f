# hull

A library for C++ that slices a stream of hull triangles at chosen planes, without keeping the mesh.
Push triangles in any order, and each outline comes back from the push that closes it. The report
then gives each section's area or, where the surface has a hole, the loose ends around it.

## Build it and try it

    stet release hull.stet --lib c -o dist/c
    (cd dist/c && cc -O2 -DSTET_HIDES_NOTHING -c hull_rt.c hull_try.c)
    c++ -std=c++17 -O2 -Idist/c hosts/cpp/sections.cpp dist/c/*.o dist/c/libhull.a -pthread -o dist/sections

`sections` is a small caller, which reads a triangle from each line. Here it cuts a skiff, and then
the same skiff without its last triangle:

    $ dist/sections x=0 z=30 < hosts/cpp/skiff.txt
    x=0: outline of area 4800: 0,-80,60 0,0,0 0,80,60
    z=30: outline of area 20000: 0,-40,30 150,-40,30 350,0,30 150,40,30 0,40,30
    x=0: area 4800
    z=30: area 20000
    $ sed '$d' hosts/cpp/skiff.txt | dist/sections z=30
    z=30: open, so it has no area
      a chain starts at 150,40,30, on the edge from 0,80,60 to 300,0,0
      a chain ends at 350,0,30, on the edge from 400,0,60 to 300,0,0

## Call it

Build your program the same way, with `-Ihosts/cpp` for [slicer.hpp](hosts/cpp/slicer.hpp).

```cpp
#include <cstdio>
#include "slicer.hpp"

int main() {
  hull::Point o{0, 0, 0}, x{8, 0, 0}, y{0, 8, 0}, z{0, 0, 8};
  std::vector<hull::Triangle> batches[] = {{{o, y, x}, {o, x, z}}, {{o, z, y}, {x, y, z}}};

  hull::Slicer slicer({hull::station(2), hull::waterline(4), {{0, 1, 1}, 4}});  // y + z = 4
  for (const auto &batch : batches) {
    for (const hull::Outline &outline : slicer.push(batch)) {
      std::printf("plane %zu: an outline of %zu points\n", outline.plane, outline.points.size());
    }
  }
  for (const hull::Section &section : slicer.report()) {
    if (section.area) std::printf("plane %zu: area %g\n", section.plane, *section.area);
    else std::printf("plane %zu: %zu loose ends\n", section.plane, section.loose_ends.size());
  }
}
```

- **Triangles** have 32-bit coordinates, and run counterclockwise as seen from outside. Neighbors
  have to share both ends of an edge exactly.
- **A plane** is an integer normal and an offset, so it can slope, or lie between grid points:
  `{{2, 0, 0}, 5}` is x = 2.5. A face that lies in the plane is part of its section.
- **An outline** runs counterclockwise as seen from the side that the normal points to. Around a
  hollow it runs clockwise, and its area is negative.
- **Precision.** What's cut and what joins is decided in exact integers. The points are doubles,
  within a millionth of a grid unit, and an area is that of those points.
- **Memory** goes with the chains that are open at once: 16 bytes a segment, and about 100 more for
  each chain. A `Slicer` takes an optional limit, past which it throws `std::bad_alloc`.
- **From plain C,** `hull_Slicer_push_coordinates` reads the triangles in place, as the C++ class
  does. `hull_Slicer_push` gives the same answers, and copies them first.

NOTES.md has the finer rules.

## Speed

Push a few thousand triangles at a time, and keep neighbors together if you can. These times are for
one core of a shared machine, where they vary by about a quarter. The hull is cut at 200 stations, 40
waterlines, 21 buttocks and 12 heeled waterplanes, and one of the waterlines lies in its deck.

| Triangles | Stern to bow | Shuffled patches | Scattered | `bench`'s sizes |
|-|-|-|-|-|
| 50 million | 0.9 s, 59 MB | 1.4 s, 88 MB | 3.1 s, 225 MB | `10000 1250 1` |
| 200 million | 2.0 s, 100 MB | 3.1 s, 175 MB | 7.3 s, 446 MB | `20000 2500 1` |
| 200 million, a fifth in the deck | 6.7 s, 101 MB | 14 s, 276 MB | 36 s, 1.5 GB | `20000 2000 1000` |

`sh test/hosts.sh` builds the benchmark, and `dist/bench scattered 20000 2500 1` runs it. A triangle
that lies in a plane costs the most, since each of its edges is kept until its neighbor comes.

## The code

| Job | Modules |
|-|-|
| Say how one triangle is cut | geometry, cut and routes |
| Find the triangles that touch a plane | boxes and sieve, roughly, and then stack, exactly |
| Join their segments | slots, steps, ends and chains, and sheet for faces in the plane |
| Make outlines and sections | outline and section |
| Put those together | stages and hull |

rules.stet has the terms that the claims use, and plain.tests has the same slicer with no tuning.

## What's proved

For any planes and triangles, in calls that return:

- Every plane gets a section, and a section has an area exactly when it reports no loose ends.
- The rule for cutting, `cut.segments`, gives a triangle with three different corners one segment end
  on each place where the plane cuts its edges, and no others, even where a corner is on the plane.
  The slicer cuts by a table that's made from that rule, and that it follows the rule is only tested.

## What's only tested

- That no triangle that touches a plane is missed.
- That loose ends are reported on just those edges that the plane cuts and whose triangles don't pair
  off, so that holes show in any order, and a closed surface has an area at every plane.
- That the segments are linked into the right outlines, each handed over once, with none doubled or
  lost, and the same in any order. The tests compare them with a model that clips the whole mesh.
- The values of points and areas, the dropping of grazes, the number of loose ends on one edge, and
  the order of the report. The tests compare every push with the plain slicer's.
- The C++ class, the caller and the use of memory. test/hosts.sh runs these, and streams 20 million
  triangles under a memory limit.

A few of the library's own assumptions are checked as it runs, and a failure there throws
`std::runtime_error`. It doesn't look for a surface that passes through itself, or a hole that no
plane cuts.
