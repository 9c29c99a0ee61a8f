# Notes

README.md says what the words in these rules mean.

## Open questions about the spec
- **May dry triangles change the girth of a section that's thin enough to be taken for a graze?** Today
  they can, though rule 10 doesn't list this place. Cut a billionth off a box's edge that's 10 long, with a
  water through that cut. The whole box is a graze, with no girth. Without its dry triangles, the wet side
  is an open chain, with a girth of 10. It's left so, since any cure changes an answer: an open chain can't
  know how thin its section is, so such sections would have to keep their outlines. clipped.tests has it.

## Rules that must always hold
1. The order of the triangles never changes the outlines, curves or figures of a sound mesh, or of any
   part of one.
2. No piece of a cut is lost or doubled, even where a vertex lies exactly on the plane. The outlines and
   curves together have each piece once.
3. A section with an open chain has no area, and every other section has one.
4. Every hole that a plane cuts shows as loose ends on that hole's edges, and a closed surface shows
   none. Each loose end is the tip of exactly one curve.
5. An outline is handed over once, by the push that closes it. A section with no loose ends has handed
   over all of its outlines.
6. Memory goes with what's open at once, over all the planes, and not with the triangles pushed. The mesh
   isn't kept, and finished outlines hold no memory, whatever is still open. A plane may keep spare room
   of a few times what's open in it, and a few kilobytes. One with no loose ends keeps no spare room, and
   nothing of the mesh.
7. A plane is cut where it was asked for, or is refused.
8. No outline runs along an edge in the plane and back along it, in any order of the triangles.
9. A section has immersed figures exactly when no loose end is under that water.
10. Taking away triangles that are wholly above a water never changes its figures, beyond rounding.
    The girth alone may change in three places: at an edge that more than two triangles share, at
    overlapping edges that are in line with a sliver, and at a fin of no thickness that's all that's
    left of its chain.
11. Asking for the curves or the report changes no later answer, and leaves as much room as before, even
    if it runs out of memory.
12. A mirrored half gives the answers of its whole hull, which is each triangle that doesn't lie in
    y = 0, and then its image. So a wall in y = 0 changes no answer. Planes and waters aren't mirrored.
13. A mirrored slicer refuses just the pushes that have a corner with y below 0, even in a triangle that
    it would ignore or that no plane cuts. A refused push changes no later answer.
14. Where a plane crosses a flat plate of no thickness that stands alone, that's a graze, with no outline,
    area, centroid or girth. This holds at any slope, and anywhere on the grid.

## Other rules

### Meshes
- A triangle with a repeated corner is ignored.
- A flipped triangle, a repeated triangle and a T-junction all show as loose ends. A sliver can seal a
  T-junction, and may be part of a sound mesh.
- Nothing is repaired, or welded by position. Where a mesh touches itself without sharing an edge, an
  outline or a curve can run along the line once for each side, and the girth counts what's drawn.
  Overlapping edges do cancel if the same outline or curve has a sliver or a pinch on their line.
- Where more than two triangles share an edge, the order may decide whether outlines that touch there come
  as one or as two. That can change the curves and the girth, but not the areas or the loose ends.
- If a surface is wound inside out, its faces that lie in a plane are left out of that section.

### Planes
- A plane that's listed twice gets two sections.
- A hole that only touches a plane at a vertex opens the section if it lies below the plane, and not
  if it lies above, so reversing the normal changes the answer.
- An undecked hull is open at a plane that holds its rim, and closed at any plane below that.
- If a plane and a water both have a zero normal, the plane is the one that's named.

### Outlines
- Outlines keep a point for each edge that they cross, even along a straight side.
- A push's outlines come by normal, in the order that the normals are first listed, then by the
  triangle that closed them, and then by offset.
- Taking out a line that an outline would draw both ways may divide it. Each part is then an outline
  like any other, and none waits any longer for it.
- A section that's thinner than a hundred-thousandth of a grid unit may have a slightly negative area.
  If it's taken for a graze, it has no girth.

### Curves and figures
- A waiting outline that lies against an open chain, across a sealed seam, is drawn as part of that
  chain's curve. The other waiting outlines come in the order of their points, and grazes are left out.
- Each free edge of a face that lies in the plane and looks up is a curve of its own.
- An open chain that only goes along one line and back is drawn, but is a graze to the figures.
- The loose ends of a section that lies in a water's surface count as under it.

### The small caller
- It pushes 4,096 triangles at a time, so it may have printed outlines before it stops at a bad line.
  Within one push, a line that it can't read is named before one with y below 0.
