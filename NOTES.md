# Notes

## Open questions about the spec
- **What is a sound mesh?** Taken to be closed and not crossing itself, with each edge shared by
  exactly two triangles, all wound counterclockwise as seen from outside. A flipped triangle, a
  repeated triangle and a T-junction all show as loose ends, and nothing is welded or repaired.
- **May a patch be pushed twice, or be flipped as a whole?** Taken as no. If it goes all the way around
  an outline, that section has no loose ends, and its area is doubled or negative. Catching a repeat
  would mean keeping something of every outline that has been handed over.
- **Is a mesh sound if more than two triangles share an edge?** Taken as no. The order may decide
  whether outlines that touch there come as one or as two, and so whether an edge in the plane is
  drawn twice. It doesn't change the area or the loose ends. The alternative is to hold every outline
  until the report.
- **Should a plate of no thickness have an outline?** Taken not to matter. It gets one only where
  rounding puts its points out of line, and that has next to no area.
- **Does a hole that only touches a plane at a vertex open the section?** Taken as yes if it lies below
  the plane, and no if it lies above, so reversing the normal changes the answer. The alternative is
  to give the section its outline and area both ways.
- **Does a face that lies in the plane belong to the section?** Taken as yes, whichever side the
  hull is on, so that a cut at the flat of bottom, the deck or the transom gives that face.
- **Is an undecked hull closed at a plane that holds its rim?** Taken as no. The plane runs along a
  hole, so the section has loose ends and no area. Any plane below the rim closes.

## Rules that must always hold
1. The order of the triangles never changes the outlines of a sound mesh.
2. A vertex that lies exactly on a plane never doubles a segment or loses one.
3. A section with an open chain has no area, and every other section has one.
4. Every hole that a plane cuts shows as loose ends on that hole's edges, and a closed surface shows
   none.
5. An outline is handed over once, by the push that closes it.
6. The mesh isn't kept: memory goes with the chains that are open, and not with the triangles pushed.
7. A plane is cut where it was asked for, or is refused.

## Other rules
- A plane that only grazes the hull, at a point or along a ridge, gives no outline there.
- A section that's thinner than a millionth of a grid unit may be taken for a graze, or have a slightly
  negative area.
- Outlines keep a point for each edge that they cross, even along a straight side.
- A triangle with a repeated corner is ignored.
- A sliver, whose three corners are in line, may be part of a sound mesh, and can seal a T-junction.
  An outline that runs along slivers in the plane only closes once every chain that meets them has.
- A plane that's listed twice gets two sections.
- A push's outlines come by normal, in the order that the normals are first listed, then by the
  triangle that closed them, and then by offset.
- A surface that's wound inside out has negative areas, and its faces that lie in a plane are left
  out of that section.
