# Reviews

## 2027-01-08, after the mirrored half (115271c)

**No bug found.** Five known gaps could hurt a user, and are below for the owner to decide.

### What was tried

All of it ran against the release build, from the small caller, the C++ class or plain C.

- About 3,000 drawn solids, half of them mirrored, against a separate model with exact fractions. They had
  hollows, pinches and slivers, were sheared and moved to the grid's edge, and were cut through their
  corners and faces. Areas and figures matched, and held without dry triangles. Order changed nothing for a
  sound mesh, each loose end had its curve, and each half printed just what its whole hull did.
- 39,000 broken meshes, with coordinates and normals up to the 32-bit limits. Nothing threw, and each half
  equaled its whole, bit for bit.
- A y below 0 at every corner of pushes of 1 to 199 triangles, and 300,000 refusals in a row under 1 MB.
- A million planes, a million normals, seams of 200,000 slivers, 300,000 triangles on one edge, 580 memory
  limits, eight threads and a 64 KB stack.
- The caller with CR LF, a file cut short, no input, a folder, a full disk and its own output.

Two loads are slower than README.md would suggest, though both take seconds. A scattered half at 1,000
different normals took 1.4 times as long as its whole hull. Fifty waters took a section of 200,000 small
outlines from 0.6 s to 24 s.

### For the owner to decide

In the first four, there are no loose ends and the caller exits with 0, so nothing warns of the answer.

1. **Should parts that meet face to face be counted twice at the joint?** Take two closed blocks, from
   (0, 0, 0) to (10, 10, 10) and from (10, 0, 0) to (20, 10, 10). The area is 100 at x = 9 and x = 11, but
   200 at x = 10. A 4 by 4 deckhouse that stands on the first block makes z = 10 give 116, and not 100. Parts
   that overlap are added up too. It follows from "nothing is welded", but NOTES.md only tells of lines and
   girths there, and a joint is a likely place for a station.
2. **Should a half's cap in y = 0 be left out, or refused?** This is the open question in NOTES.md. Add
   `0 0 0 300 0 0 0 0 60` and `300 0 0 400 0 60 0 0 60` to half_skiff.txt, and run
   `--mirror y=0 --water z=30`. It gives three outlines, area 42000, immersed area 19500 and girth 1082.56.
   The skiff has one outline, 21000, 9750 and 388.31. Any half that was modeled as a solid has such a cap.
3. **Should a model that's pushed twice, or is inside out, be flagged?** half_skiff.txt twice over gives
   7800 at x = 150, and not 3900. Inside out, as it would be if someone negated the other side's y to make
   it, it gives -3900 there, and 0 at the transom and the deck. Both are in NOTES.md.
4. **What should a plate of no thickness give?** NOTES.md says an outline "only where rounding puts its
   points out of line", which is true only of a flat plate.
   - Push the undecked skiff, and then each of its triangles reversed, as a two-sided export has them. At
     x = 150 it gives an outline of area 0 that draws each side twice. Under z = 30 it has area 0 and girth
     200, where one side alone gives 1200 and 100.
   - A flat plate's girth hangs on rounding. With A, B, C and D at (0, 0, 0), (100, 31, 0), (100, 31, 70)
     and (0, 0, 70), push ABC, ACD, BAD and BDC. Under z = 100, the girth is 209.39 at z = 20, and 0 at z = 35.
5. **Should a look at the curves be able to lose the whole pass?** Take the benchmark's hull of 2000 by 500
   by 2 cells, shuffled, at 30 stations, with a limit of 4 MB. It finishes. But call `curves()` halfway, and
   that throws `std::bad_alloc`, after which `push` throws `std::logic_error`. slicer.hpp says so, but
   rule 14 says that asking changes no later answer.
