// Hands one plane's outlines over, and keeps what they add up to.

import ./area { Area }
import ./geometry { Crossing, Plane, Position }
import ./graze { are_in_line, is_graze, lie_in_line, lie_on_plate, may_be_plate }
import ./immersion { immerse }
import ./measures { Measures }
import ./section { Outline }

pub type Finished {
  // The plane's place in the caller's list, which each outline is given.
  pub readonly index: Size,
  pub readonly outline_count: Int = 0,
  pub readonly area: Area,
  pub readonly waters: List<Plane>,
  // For each water, what the outlines had under it.
  pub readonly immersed: List<Measures>,
}

pub fn Finished.new(index: Size, plane: Plane, waters: [Plane]) -> Finished {
  claim result.index == index and result.outline_count == 0 and result.waters == waters

  immersed = waters.map(_ => Measures.zero())
  Finished { index, area: Area.zero(plane.normal), waters, immersed }
}

// Returns whether hand_over needs a ring's crossings as well as its points. They say what's under
// water, and whether the ring is a flat plate's.
pub fn Finished.needs_crossings(self, plane: Plane, points: [Position]) -> Bool {
  not @waters.is_empty() or may_be_plate(plane.normal, points)
}

// Drops a ring if it's a graze. Otherwise adds it to the totals, and appends its outline. The
// result tells the claims which it did. If this isn't inline, a push takes 15 KB more of the stack.
pub inline fn Finished.hand_over(
  edit self,
  plane: Plane,
  take points: List<Position>,
  crossings: [Crossing]?,
  edit closed: List<Outline>,
) -> ProofOnly<Outline?> {
  proved require crossings is not none or not @needs_crossings(plane, points)
  claim @index == old @index and @waters == old @waters
  claim @outline_count == old @outline_count + Int(result is not none)
  claim match result {
    some(made) => made.plane == @index
      and identical(made.points, old points)
      and identical(closed, old closed + [made])
    none => identical(closed, old closed)
      and (lie_in_line(old points, plane)
        or (crossings is some(ring) and lie_on_plate(ring, plane)))
  }

  if crossings is some(ring) {
    if is_graze(plane, ring, points) { return proof_only(none) }
    immerse(plane, ring, @waters, edit @immersed)
  } else if are_in_line(plane.normal, points) {
    return proof_only(none)
  }

  points.shrink_to_fit()
  area = Area.inside(plane.normal, points)
  @area.add(area)
  @outline_count += 1
  closed.push(Outline { plane: @index, points, area: area.value() })
  proof_only(closed[closed.size - 1])
}
