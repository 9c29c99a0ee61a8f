# hull

This library cuts cross sections from a ship's hull. It's for a shipyard's hull designers, whose surface
models are too large to load comfortably, and for the programmers of their C++ tools.

Your program chooses some planes, and then pushes the model's triangles to a *slicer*, in any order. The
slicer doesn't keep them. It keeps only the lines where the planes cut them, and joins those into *chains*.
When a chain closes, you get it back as an *outline*. At the end you ask for a *report*, which gives the area
of each plane's *section*. Where the surface has a hole, a chain can't close. The report then gives that
chain's two *loose ends* in place of an area, and they show you where the hole is.

It's proved that each triangle's piece of a cut is joined just once, that every hole that a plane cuts shows as
loose ends, and that a section with loose ends has no area. The outlines' shapes, and all points and areas, are
only tested. [What's proved](#whats-proved) and [What's only tested](#whats-only-tested) say more. Read
[Limits](#limits) before you trust an area.

## Build it and try it

The library is written in Stet. You need `stet`, and compilers for C and C++17. Run these in this folder, to
build the library and a small caller named `sections`:

    stet release hull.stet --lib c -o dist/c
    (cd dist/c && cc -O2 -DSTET_HIDES_NOTHING -c hull_rt.c hull_try.c)
    c++ -std=c++17 -O2 -Idist/c hosts/cpp/sections.cpp dist/c/*.o dist/c/libhull.a -pthread -o dist/sections

`sections` reads a triangle from each line, as nine integers. Here it cuts a small boat at two planes:

    $ dist/sections x=0 z=30 < hosts/cpp/skiff.txt
    x=0: outline of area 4800: 0,-80,60 0,0,0 0,80,60
    z=30: outline of area 20000: 0,-40,30 150,-40,30 350,0,30 150,40,30 0,40,30
    x=0: area 4800
    z=30: area 20000

Without its last triangle, the boat has a hole, so the section has loose ends and no area:

    $ sed '$d' hosts/cpp/skiff.txt | dist/sections z=30
    z=30: open, so it has no area
      a chain starts at 150,40,30, on the edge from 0,80,60 to 300,0,0
      a chain ends at 350,0,30, on the edge from 400,0,60 to 300,0,0

## Call it from C++

This program cuts a tetrahedron at three planes, and pushes its triangles in two batches. A *station* is a
plane at some x, a *buttock* is one at some y, and a *waterline* is one at some z.

```cpp
#include <cstdio>
#include "slicer.hpp"

int main() {
  hull::Point o{0, 0, 0}, x{8, 0, 0}, y{0, 8, 0}, z{0, 0, 8};
  std::vector<hull::Triangle> batches[] = {{{o, y, x}, {o, x, z}}, {{o, z, y}, {x, y, z}}};

  hull::Slicer slicer({hull::station(2), hull::waterline(4), {{0, 1, 1}, 4}});  // y + z = 4
  for (const auto &batch : batches) {
    for (const hull::Outline &outline : slicer.push(batch)) {
      std::printf("plane %zu: an outline of %zu points\n", outline.plane, outline.points.size());
    }
  }
  for (const hull::Section &section : slicer.report()) {
    if (section.area) std::printf("plane %zu: area %g\n", section.plane, *section.area);
    else std::printf("plane %zu: %zu loose ends\n", section.plane, section.loose_ends.size());
  }
}
```

Save it as dist/example.cpp, and build it with the folder that has [slicer.hpp](hosts/cpp/slicer.hpp):

    c++ -std=c++17 -O2 -Idist/c -Ihosts/cpp dist/example.cpp dist/c/*.o dist/c/libhull.a -pthread -o dist/example

Each outline comes back from the push that closes it, and the report has the areas:

    $ dist/example
    plane 0: an outline of 3 points
    plane 1: an outline of 3 points
    plane 2: an outline of 4 points
    plane 0: area 18
    plane 1: area 8
    plane 2: area 22.6274

That's the library's main job. To do it with your own model, give each corner 32-bit integer coordinates, and
list each triangle's corners counterclockwise as seen from outside. Neighboring triangles have to share both
ends of an edge exactly.

## What else it can do

### Draw a section that's open

A *curve* is the points of a chain that hasn't closed. `slicer.curves()` gives a list of them for each plane,
at any time. Each runs from the loose end where its chain starts to the one where it stops, and they come in the
order that the report lists those starts. Here the boat has no deck:

    $ sed 4d hosts/cpp/skiff.txt | dist/sections x=150 --curves
    x=150: open, so it has no area
      a chain starts at 150,-50,60, on the edge from 400,0,60 to 0,-80,60
      a chain ends at 150,50,60, on the edge from 400,0,60 to 0,80,60
      a curve: 150,-50,60 150,-40,30 150,0,0 150,40,30 150,50,60

### Measure what's under water

A *water* is a water's surface. It's written like a plane, with its normal up, as in
`hull::Slicer slicer(planes, {hull::waterline(3), {{0, 1, 4}, 12}})`. Each section's `immersed` then has three
*figures* for each water: the `area` that's under it, that area's `centroid`, and the `girth`, which is the
length of the section's border that's strictly under it.

A section has no figures for a water if one of its loose ends is strictly under that water. So the boat with no
deck has figures for any water that's no higher than its rim:

    $ sed 4d hosts/cpp/skiff.txt | dist/sections x=150 --water z=30 --water z=61
    x=150: open, so it has no area
      a chain starts at 150,-50,60, on the edge from 400,0,60 to 0,-80,60
      a chain ends at 150,50,60, on the edge from 400,0,60 to 0,80,60
      under z=30: area 1200, centroid 150,0,20, girth 100
      under z=61: open, so it has no figures

The figures count the outlines so far and the curves, and hollows subtract from the area. There's no centroid
if the area is zero. A section that's parallel to a water is dry if it's above the surface, and otherwise
wholly under.

### Slice a symmetric hull from one half

`hull::Slicer::mirrored(planes)` makes a slicer for just the half where y is 0 or more. It takes the same
arguments as the constructor. Every answer is that of the whole hull, as if you'd pushed each triangle and then
its image in y = 0. Planes and waters aren't mirrored.

    $ dist/sections x=150 --mirror --water z=30 < hosts/cpp/half_skiff.txt
    x=150: outline of area 3900: 150,-50,60 150,-40,30 150,0,0 150,40,30 150,50,60 150,0,60
    x=150: area 3900
      under z=30: area 1200, centroid 150,0,20, girth 100

A triangle whose three corners have y = 0 is left out, and so is its image, so the half may be open there or
closed by a wall. **A centerline fin of no thickness is left out too.**

If a corner has y below 0, the push throws `hull::NegativeY`, which is a `std::invalid_argument`. Its `triangle`
is the first such triangle's place in that push, from 0 and counting any that lie in y = 0. None of the push is
taken, and you can go on pushing.

### Stay within a memory limit

Memory goes with the chains that are open at once, over all the planes. Each triangle's piece of a chain takes
16 bytes, and each chain about 100 more. A finished outline's memory is given back whatever else is open, though
a plane may keep spare room in proportion to what's still open in it. Each water takes about 400 bytes for each
plane.

A `Slicer` takes an optional limit in bytes as its last argument, past which it throws `std::bad_alloc`. A push
that throws that loses the slicer, and later calls throw `std::logic_error`.

A call of `curves` or `report` counts against the limit, along with what the slicer holds, so it can throw
`std::bad_alloc` too. Whether it does or not, you can go on as if you hadn't called it, with as much room as
before.

### Call it from plain C

`hull_Slicer_push_coordinates` reads the triangles in place, as the C++ class does. `hull_Slicer_push` gives the
same answers, and copies them first. `hull_Slicer_with_waters` makes a slicer that has waters. A mirrored one is
a `hull_HalfSlicer`, which has its own `new`, `push_coordinates`, `report` and `curves`.

**Give each call of `report` or `curves` a heap of its own.** With the slicer's heap, one that runs out of memory
loses the slicer, and one that returns may leave it less room. A limit of 0 means none, so take care when there's
no room left:

```c
hull_Heap look = {0};
if (heap.limit != 0) look.limit = heap.size < heap.limit ? heap.limit - heap.size : 1;
hull_SectionList sections;
if (hull_try_Slicer_report(&look, &slicer, &sections) == hull_RETURNED) { /* Read the sections. */ }
hull_free_heap(&look);  // This frees them too.
```

## The finer points

The rest of this page uses these words:

- A *sound mesh* is closed and doesn't cross itself. Each edge has two triangles, which run along it in
  opposite directions.
- A *segment* is a piece of one triangle's cut. A *ring* is a closed chain of them, and becomes an outline.
- A *graze* is a ring whose points are all in line, as where a plane only touches the hull, or crosses a
  flat plate. It has no outline.
- A *sliver* is a triangle with three different corners that are in line. A *seam* is some slivers that lie in
  the plane and share edges. The triangles on its two sides touch, and the slivers seal the crack between them.
- A *pinch* is an edge that two triangles run along the same way, as they do where more than two share it.
- *Sewing* takes out the lines that rings draw both ways, along slivers and pinches that lie in the plane.
- A *waiting outline* has closed, but runs along a seam. It isn't sewn and handed over until every chain that
  meets that seam has closed too.

**A plane** is an integer normal and an offset, so it can slope, or lie between grid points: `{{2, 0, 0}, 5}` is
x = 2.5. A face that lies in the plane is part of its section, whichever side the hull is on.

`station`, `buttock` and `waterline` take an integer of any type. A floating-point value doesn't compile, and an
integer that's too large for an `int64_t` throws `std::invalid_argument`. For a `double` variable inside a
plane's own braces, GCC only warns, unless you pass `-Werror=narrowing`.

**An outline** runs counterclockwise as seen from the side that the normal points to. Around a hollow it runs
clockwise, and its area is negative. It never runs both ways along one edge of the mesh, though two outlines that
touch along an edge may each draw it.

**A curve** doesn't draw a seam that slivers seal. Any waiting outlines come last among a plane's curves, and end
where they start.

**Dry triangles,** which are wholly above a water, can be left out without changing its area or centroid, beyond
rounding. The same goes for the girth, except in a section that's thin enough to be left out (see Limits), and in
three places where a mesh touches itself: an edge that more than two triangles share, overlapping edges that are
in line with a sliver, and a fin of no thickness that's all that's left of its chain.

**Precision.** What's cut, what joins and what's under water is decided in exact integers. The points are
doubles, within a millionth of a grid unit, and the figures are those of these points.

[NOTES.md](NOTES.md) has the rules that always hold, and a few more for unusual meshes.

## Limits

Having an area doesn't show that a mesh is sound. None of these has loose ends, so nothing warns of them.

- **Parts that overlap, or meet face to face in the plane, are added up.** Two blocks that meet at x = 10
  give twice their area there. So **cut just beside a joint,** and not on it: `{{2, 0, 0}, 19}` is x = 9.5.
- **A model that's pushed twice, or is inside out, isn't flagged.** Its areas are doubled, or negative. The same
  is true of a repeated or flipped patch that goes all the way around an outline.
- **A bent sheet with two sides** has an outline of area 0, and both sides count in its girth.

Nor does the slicer look for a surface that passes through itself, or for a hole that no plane cuts.

A flat plate of no thickness that stands alone has no outline, area, centroid or girth where a plane crosses it.
Any other section that's thinner than a hundred-thousandth of a grid unit may be left out too.

## Speed

Push a few thousand triangles at a time, and keep neighbors together if you can. These times are for
one core of a shared machine, where they vary by about a quarter. The hull is cut at 200 stations, 40
waterlines, 21 buttocks and 12 heeled waterplanes, and one of the waterlines lies in its deck.

| Triangles | Stern to bow | Shuffled patches | Scattered | `bench`'s sizes |
|-|-|-|-|-|
| 50 million | 0.9 s, 59 MB | 1.4 s, 88 MB | 3.1 s, 225 MB | `10000 1250 1` |
| 200 million | 2.0 s, 100 MB | 3.1 s, 175 MB | 7.3 s, 446 MB | `20000 2500 1` |
| 200 million, a fifth in the deck | 6.7 s, 101 MB | 14 s, 276 MB | 36 s, 1.5 GB | `20000 2000 1000` |

`sh test/hosts.sh` builds the benchmark, and `dist/bench scattered 20000 2500 1` runs it. A triangle
that lies in a plane costs the most, since each of its edges is kept until its neighbor comes.

Fifty waters add about half a second to the first row, and `sh slow/waters.sh` checks that they don't
double it. Each call of `curves`, or of `report` with waters, traces all the open chains afresh. That
takes a few microseconds a chain, and half of a scattered mesh can have millions.

A mirrored half takes about the time and memory of its whole hull, which `sh slow/mirror.sh` checks. With
pushes of under a hundred triangles, it can take about a third longer.

## The code

| Job | Modules |
|-|-|
| Say how one triangle is cut | geometry, cut and routes |
| Find the triangles that touch a plane | boxes, rounding and sieve, roughly, and then stack, exactly |
| Join one plane's segments | builder, with slots, steps, ends and chains, and sheet for faces in the plane |
| Turn rings into outlines | rings, outline, graze, area and finished, and seams for slivers and pinches |
| Say when memory is given back | room |
| Make the report and the curves | report and unfinished |
| Measure what's under water | water, immersion, measures and total |
| Check a half, and add its images | mirror |
| Say what callers get back | section |
| Put those together | stages, hull and half |

The main claims are in hull.stet, half.stet and laws.stet, in the terms of rules.stet, and the longer lemmas are
in proofs/. To check it all, run `stet prove --thorough` and then `stet test --thorough --scripts`.
[AGENTS.md](AGENTS.md) has a map of the tests.

## What's proved

These rules hold of the library, for any planes, waters and triangles, pushed in any batches, in
calls that return. They say what's cut, what joins and what's handed over. **No point, area, centroid or
girth is proved to have the right value.** Those are only tested, as is the C++ class.

Which rings are grazes, and what shapes sewing makes, are only tested. So the proofs alone don't rule out
an outline that's wrongly dropped or wrongly sewn.

- **The report** has one section for each plane, in the planes' order. A section has an area exactly
  when it has no loose ends.
- **Holes show.** Each edge that a plane cuts has one loose end for each triangle that lacks a partner
  there, and there are no others. An edge in the plane is cut at both of its ends. So the loose ends
  are on the same edges in any order, and a closed surface has an area at every plane.
- **No segment is doubled or missing,** even where a corner is on the plane. A triangle with three
  different corners gets one segment end at each place where the plane cuts its edges, and no others.
  Each segment goes into at most one ring, and into just one if the plane cuts no hole. That
  segments of different triangles don't draw the same line is only tested.
- **A sound mesh gives the same rings in any order,** and each is closed by the push that brings its
  last segment. Which point an outline starts at is only tested.
- **Each outline is handed over once,** and a push returns no others. Unless its ring is sewn, it comes
  from the push that closes the ring, and follows the ring's segments in order.
- **Only slivers and pinches cause sewing.** A ring is sewn if it meets a sliver in the plane, or if part
  of it runs along an edge and back. Nothing waits for a later push unless a sliver lies in the plane.
- **A section with no loose ends is finished,** for any mesh. No ring is still waiting, sewing has given
  back all that it took, and there are no curves. The section keeps no segments, edges or slivers. That
  their memory is freed is only tested.
- **A plane's room goes with what's open in it now,** however much it has finished. Its slots for
  segments and ends take at most twice what its open chains use, and half a kilobyte. Each table of ends or of
  faces' edges has at most 32 slots, or eight for each that's in use. That the rest is really freed, and what
  seams keep, is only tested.
- **A section has figures for a water exactly when none of its loose ends is under it,** as judged by
  exact fractions. So a section with no loose ends has figures for every water.
- **A mirrored half is sliced as its whole hull.** Each plane gets just the segments that the triangles
  and their images give, and none from a triangle that lies in y = 0. So all of the above holds of that
  whole hull, which is the same with a wall as without one. A half that's open only along
  y = 0 has an area at every plane, and any other hole in it is a hole on both sides. That every value
  and order is the same as if you'd pushed the whole hull is only tested.
- **A mirrored push is refused exactly when a corner has y below 0.** The refusal names the first such
  triangle, and leaves the slicer just as it was.

A call of `report` or `curves` that returns changes no later answer, since the compiler only lets them read
the slicer. That it leaves as much room, and that one which runs out of memory does no harm, is only tested.

## What's only tested

The tests check these things, and no proof does:

- The last step to the same outlines in any order: that a ring's points start at the same one
  wherever it closed. outline.tests tries each start of generated rings, and model.tests and
  solids.tests shuffle whole meshes.
- That just the grazes are dropped, and that what's left is the border of the hull's true section.
  model.tests compares the outlines with clipped islands, and solids.tests with the sections of
  solids that have overhangs and hollows, at sloping planes. plates.tests draws flat plates of any size,
  place and slope, and sections that are just too thick to be grazes.
- Sewing: that it joins the right crossings, so that no outline runs along an edge and back, and a
  sound mesh's are the same in any order and come as soon as they can. solids.tests meshes solids at
  random, with many slivers, and pinches.tests draws tangles whose edges many triangles share.
- The values of points and areas, `outline_count`, and the order of a push's outlines and of a
  section's loose ends. same.tests compares every push with that of plain.tests, a slicer with no tuning.
- The curves of an open section: that each loose end is the tip of just one, that with the outlines
  they have all of the cut once, and that they draw no sealed seam. solids.tests and pinches.tests take
  triangles out of their meshes, and curves.tests has examples.
- The values of the figures, and that triangles above the water don't change them. clipped.tests has a
  model with exact fractions, for solids with slivers and for boxes of any size, place and slope.
  solids.tests also compares the curves and figures of partial meshes in different orders.
- That a mirrored half's outlines, report and curves equal those of its whole hull, bit for bit and in
  order, with a wall or without. same.tests compares them after every push, with refused pushes in between,
  test/hosts.sh compares the benchmark's digests, and mirror.tests has examples.
- That `report` and `curves` take no room from the pushes, whether they return or run out of memory.
  looks_test.cpp calls them before every push, at the least limit that the pushes need.
- That calls return, and don't throw or run forever.
- The C++ class, which planes and waters it refuses, the caller, and how much memory open chains, seams and a
  push take. test/hosts.sh runs these, and streams 20 million triangles and 200 sewn decks under
  memory limits. memory_test.cpp finishes each kind of outline while each kind of thing stays open, and passes
  50 million triangles under a rail, or 200 million in `sh slow/memory.sh`.

Indexes, overflow and a few of the library's own assumptions are checked as it runs, and a failure
there throws `std::runtime_error`.
