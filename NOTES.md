# Notes

## Open questions about the spec
- **May a plane keep spare room in step with what's open in it?** Taken as yes, since giving back every
  byte at once would mean moving a plane's open chains for each small outline. A plane keeps at most a few
  times what's open in it, and a few kilobytes. That doesn't grow with what's been finished,
  and a plane with nothing open keeps none.

## Rules that must always hold
1. The order of the triangles never changes the outlines of a sound mesh.
2. A vertex that lies exactly on a plane never doubles a segment or loses one.
3. A section with an open chain has no area, and every other section has one.
4. Every hole that a plane cuts shows as loose ends on that hole's edges, and a closed surface shows
   none.
5. An outline is handed over once, by the push that closes it.
6. The mesh isn't kept, and finished outlines hold no memory, whatever is still open. Memory goes with
   what's open at once, over all the planes, and not with the triangles pushed.
7. A plane is cut where it was asked for, or is refused.
8. No outline runs along an edge in the plane and back along it, in any order of the triangles.
9. A section with no loose ends has handed over all of its outlines, and keeps nothing of the mesh.
10. A section has immersed figures exactly when no loose end is under that water.
11. Taking away triangles that are wholly above a water never changes its figures, beyond rounding.
    The girth alone may change in three places: at an edge that more than two triangles share, at
    overlapping edges that are in line with a sliver, and at a fin of no thickness that's all that's
    left of its chain.
12. Each loose end is the tip of exactly one curve, and the outlines and curves together neither lose
    nor double any piece of the cut.
13. The order of the triangles never changes the curves or figures of a sound mesh, or any part of one.
14. Asking for the curves or the report changes no later answer, and leaves as much room as before, even
    if it runs out of memory.
15. A mirrored half gives the answers of its whole hull, which is each triangle that doesn't lie in
    y = 0, and then its image. Planes and waters aren't mirrored.
16. A mirrored slicer refuses just the pushes that have a corner with y below 0, and a refused push
    changes no later answer.
17. A wall in y = 0 changes no answer of a mirrored half.
18. Where a plane crosses a flat plate of no thickness that stands alone, that's a graze, with no outline,
    area, centroid or girth. This holds at any slope, and anywhere on the grid.

## Other rules
- A sound mesh is closed and doesn't cross itself. Each edge is shared by exactly two triangles, and
  all are wound counterclockwise as seen from outside. A flipped triangle, a repeated triangle and a
  T-junction all show as loose ends, and nothing is welded or repaired.
- Nothing is welded by position. Where a mesh touches itself without sharing an edge, an outline or a
  curve can run along the line once for each side, and the girth counts what's drawn. Overlapping edges
  do cancel if the same outline or curve has a sliver or a pinch on their line.
- A patch mustn't be pushed twice, or be flipped as a whole. If it goes all the way around an outline,
  that section has no loose ends, and its area is doubled or negative.
- A mesh isn't sound if more than two triangles share an edge. The order may decide whether outlines
  that touch there come as one or as two, and two may each draw that edge once. That can change the
  curves and the girth, but not the areas or the loose ends.
- Taking out a line that an outline would draw both ways may divide it. Each part is then an outline
  like any other, and none waits any longer for it.
- A hole that only touches a plane at a vertex opens the section if it lies below the plane, and not
  if it lies above, so reversing the normal changes the answer.
- A face that lies in the plane belongs to the section, whichever side the hull is on.
- An undecked hull is open at a plane that holds its rim, and closed at any plane below that.
- A plane that only grazes the hull, at a point or along a ridge, gives no outline there.
- A section that's thinner than a hundred-thousandth of a grid unit may be taken for a graze, or have a
  slightly negative area. If it's taken for a graze, it has no girth.
- Outlines keep a point for each edge that they cross, even along a straight side.
- A triangle with a repeated corner is ignored.
- A sliver, whose three corners are in line, may be part of a sound mesh, and can seal a T-junction.
  An outline that runs along slivers in the plane only closes once every chain that meets them has.
- A plane that's listed twice gets two sections.
- A push's outlines come by normal, in the order that the normals are first listed, then by the
  triangle that closed them, and then by offset.
- A surface that's wound inside out has negative areas, and its faces that lie in a plane are left
  out of that section.
- A waiting outline that lies against an open chain, across a sealed seam, is drawn as part of that
  chain's curve. The other waiting outlines come in the order of their points, and grazes are left out.
- Each free edge of a face that lies in the plane and looks up is a curve of its own.
- The loose ends of a section that lies in a water's surface count as under it.
- An open chain that only goes along one line and back is drawn, but is a graze to the figures.
- If a plane and a water both have a zero normal, the plane is the one that's named.
- A mirrored slicer refuses a corner with y below 0 even in a triangle that it would ignore, or that
  no plane cuts.
- The small caller pushes 4,096 triangles at a time, so it may have printed outlines before it stops at
  a bad line. Within one push, a line that it can't read is named before one with y below 0.
