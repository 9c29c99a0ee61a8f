# Notes

## Open questions about the spec
- **Does rule 8 cover a mesh that touches itself without sharing an edge,** as where two different
  edges overlap, or an edge lies against a face? Taken as no, since that mesh is sound and nothing is
  welded. One outline can then run along the line once for each side, though overlapping edges do
  cancel if it has a sliver or a pinch on the same line. The alternative is to weld by position, which
  would change a sound mesh's outlines and narrow the claims about them.

## Rules that must always hold
1. The order of the triangles never changes the outlines of a sound mesh.
2. A vertex that lies exactly on a plane never doubles a segment or loses one.
3. A section with an open chain has no area, and every other section has one.
4. Every hole that a plane cuts shows as loose ends on that hole's edges, and a closed surface shows
   none.
5. An outline is handed over once, by the push that closes it.
6. The mesh isn't kept: memory goes with the chains that are open, and not with the triangles pushed.
7. A plane is cut where it was asked for, or is refused.
8. No outline runs along an edge in the plane and back along it, in any order of the triangles.
9. A section with no loose ends has handed over all of its outlines, and keeps nothing of the mesh.

## Other rules
- A sound mesh is closed and doesn't cross itself. Each edge is shared by exactly two triangles, and
  all are wound counterclockwise as seen from outside. A flipped triangle, a repeated triangle and a
  T-junction all show as loose ends, and nothing is welded or repaired.
- A patch mustn't be pushed twice, or be flipped as a whole. If it goes all the way around an outline,
  that section has no loose ends, and its area is doubled or negative.
- A mesh isn't sound if more than two triangles share an edge. The order may decide whether outlines
  that touch there come as one or as two, and two may each draw that edge once. It doesn't change the
  area or the loose ends.
- Taking out a line that an outline would draw both ways may divide it. Each part is then an outline
  like any other, and none waits any longer for it.
- A plate of no thickness gets an outline only where rounding puts its points out of line, and that
  has next to no area.
- A hole that only touches a plane at a vertex opens the section if it lies below the plane, and not
  if it lies above, so reversing the normal changes the answer.
- A face that lies in the plane belongs to the section, whichever side the hull is on.
- An undecked hull is open at a plane that holds its rim, and closed at any plane below that.
- A plane that only grazes the hull, at a point or along a ridge, gives no outline there.
- A section that's thinner than a millionth of a grid unit may be taken for a graze, or have a slightly
  negative area.
- Outlines keep a point for each edge that they cross, even along a straight side.
- A triangle with a repeated corner is ignored.
- A sliver, whose three corners are in line, may be part of a sound mesh, and can seal a T-junction.
  An outline that runs along slivers in the plane only closes once every chain that meets them has.
- A plane that's listed twice gets two sections.
- A push's outlines come by normal, in the order that the normals are first listed, then by the
  triangle that closed them, and then by offset.
- A surface that's wound inside out has negative areas, and its faces that lie in a plane are left
  out of that section.
