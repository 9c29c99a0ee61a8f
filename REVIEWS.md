# Reviews

## 2027-01-08, a second look (3405411)

**One bug found, in memory use.** No wrong outline, area or figure turned up.

### Bug: one open chain makes a plane hold the memory of its finished outlines

**Input.** Make a `hull::Slicer` with 2,000 stations, at x = 100000000 * n / 2001 for n from 1 to 2000. Push
one triangle above the deck, as of a rail or a screen that runs the ship's length:

    (0, 0, 7000000), (100000000, 0, 7000000), (100000000, 0, 8000000)

Then push `Wigley{10000, 1250, 1}` from hosts/cpp/wigley.hpp, stern to bow and 4,096 triangles at a time, and
drop each outline as it comes.

**The right answer.** It should take about 7 MB, as it does if that triangle is pushed last, and so finish
under a limit of 10 MB. Rule 6 in NOTES.md says that finished outlines aren't kept, and that "memory goes
with the chains that are open, and not with the triangles pushed". The triangle adds one chain of one segment
at each station, which by README.md's figures is about 0.25 MB in all.

**What it did.** It took 244 MB. With a limit of 10 MB, `push` threw `std::bad_alloc` after 45 of the 2,000
outlines, and the pass was lost. With 100 MB, it threw after 731. The peak grows with the triangles pushed,
though the chains that are left open stay the same:

| Hull | Triangles | Stations | That triangle last | That triangle first |
|-|-|-|-|-|
| `{10000, 1250, 1}` | 50 million | 200 | 3 MB | 27 MB |
| `{10000, 125, 1}` | 5 million | 2,000 | 7 MB | 23 MB |
| `{10000, 1250, 1}` | 50 million | 2,000 | 7 MB | 244 MB |
| `{10000, 5000, 1}` | 200 million | 2,000 | 7 MB | 1,008 MB |
| `{20000, 2500, 1}` | 200 million | 10,000 | 25 MB | 2,526 MB |

A closed mesh does it too, mirrored or not. Let A, B, C and D be (0, 10, 7000000), (100000000, 10, 7000000),
(100000000, 1000000, 7000000) and (100000000, 10, 8000000). At the same 2,000 stations, push ABD, then
`Wigley{10000, 1250, 2}`, and then ACB, ADC and BCD. That takes 244 MB, against 7 MB with all four first.

### What else was tried

All of it ran against the release build, and found nothing.

- 1,000 jagged lofted hulls, with up to 300 points around, against a separate model with exact fractions. They
  had normals up to a billion, and waters almost parallel to a plane. The figures matched, held without dry
  triangles, and didn't change with the order.
- 2,000 halves with slivers along the centerline, and 1,500 that were capped in y = 0. Neither changed an area
  or a figure, at the planes tried. The cap was only crossed, since y = 0 itself is item 2 below.
- The host's settings: each rounding mode, flush to zero, floating-point traps, each vector width, a new thread
  for every push, a shared library, C++20 and 23, valgrind and three sanitizers. All gave the same bits.
- Leaks: 200,000 calls each of `report` and `curves`, and two million outlines, under 1 MB. 100,000 slicers in
  turn, and 20,000 at once.
- Fans, grids, open seams and loose triangles, at sizes of 100,000 and 400,000, where the time grew in
  proportion. README.md's first row of times and memory held.

One more load is slow with waters, though no hull is likely to have it. A zigzag of 400,000 sides, each of which
crosses all of fifty waters, took 44 s to report.

I have nothing to add to the five questions for the owner, which are below and still open.

## 2027-01-08, after the mirrored half (115271c)

**No bug found.** Five known gaps could hurt a user, and are below for the owner to decide.

### What was tried

All of it ran against the release build, from the small caller, the C++ class or plain C.

- About 3,000 drawn solids, half of them mirrored, against a separate model with exact fractions. They had
  hollows, pinches and slivers, were sheared and moved to the grid's edge, and were cut through their
  corners and faces. Areas and figures matched, and held without dry triangles. Order changed nothing for a
  sound mesh, each loose end had its curve, and each half printed just what its whole hull did.
- 39,000 broken meshes, with coordinates and normals up to the 32-bit limits. Nothing threw, and each half
  equaled its whole, bit for bit.
- A y below 0 at every corner of pushes of 1 to 199 triangles, and 300,000 refusals in a row under 1 MB.
- A million planes, a million normals, seams of 200,000 slivers, 300,000 triangles on one edge, 580 memory
  limits, eight threads and a 64 KB stack.
- The caller with CR LF, a file cut short, no input, a folder, a full disk and its own output.

Two loads are slower than README.md would suggest, though both take seconds. A scattered half at 1,000
different normals took 1.4 times as long as its whole hull. Fifty waters took a section of 200,000 small
outlines from 0.6 s to 24 s.

### For the owner to decide

In the first four, there are no loose ends and the caller exits with 0, so nothing warns of the answer.

1. **Should parts that meet face to face be counted twice at the joint?** Take two closed blocks, from
   (0, 0, 0) to (10, 10, 10) and from (10, 0, 0) to (20, 10, 10). The area is 100 at x = 9 and x = 11, but
   200 at x = 10. A 4 by 4 deckhouse that stands on the first block makes z = 10 give 116, and not 100. Parts
   that overlap are added up too. It follows from "nothing is welded", but NOTES.md only tells of lines and
   girths there, and a joint is a likely place for a station.
2. **Should a half's cap in y = 0 be left out, or refused?** This is the open question in NOTES.md. Add
   `0 0 0 300 0 0 0 0 60` and `300 0 0 400 0 60 0 0 60` to half_skiff.txt, and run
   `--mirror y=0 --water z=30`. It gives three outlines, area 42000, immersed area 19500 and girth 1082.56.
   The skiff has one outline, 21000, 9750 and 388.31. Any half that was modeled as a solid has such a cap.
3. **Should a model that's pushed twice, or is inside out, be flagged?** half_skiff.txt twice over gives
   7800 at x = 150, and not 3900. Inside out, as it would be if someone negated the other side's y to make
   it, it gives -3900 there, and 0 at the transom and the deck. Both are in NOTES.md.
4. **What should a plate of no thickness give?** NOTES.md says an outline "only where rounding puts its
   points out of line", which is true only of a flat plate.
   - Push the undecked skiff, and then each of its triangles reversed, as a two-sided export has them. At
     x = 150 it gives an outline of area 0 that draws each side twice. Under z = 30 it has area 0 and girth
     200, where one side alone gives 1200 and 100.
   - A flat plate's girth hangs on rounding. With A, B, C and D at (0, 0, 0), (100, 31, 0), (100, 31, 70)
     and (0, 0, 70), push ABC, ACD, BAD and BDC. Under z = 100, the girth is 209.39 at z = 20, and 0 at z = 35.
5. **Should a look at the curves be able to lose the whole pass?** Take the benchmark's hull of 2000 by 500
   by 2 cells, shuffled, at 30 stations, with a limit of 4 MB. It finishes. But call `curves()` halfway, and
   that throws `std::bad_alloc`, after which `push` throws `std::logic_error`. slicer.hpp says so, but
   rule 14 says that asking changes no later answer.
