// Builds the section at one plane, a triangle at a time.

import ./chains { Chains, Piece }
import ./cut { Turn }
import ./ends { Tip }
import ./geometry { Crossing, Plane, Position, Triangle }
import ./outline { Area }

// A closed outline. Seen from above its plane, it runs counterclockwise around the hull, and
// clockwise around a hollow in it.
pub data Outline {
  // The index of its plane, in the list that the slicer was made with.
  plane: Size,
  // They start at the least by x, then y, then z. The last joins the first, which isn't repeated.
  points: List<Position>,
  // In square grid units. It's negative around a hollow.
  area: F64,
}

// A place where a chain starts or stops, because no triangle carries it on across that edge.
pub data LooseEnd { position: Position, edge: Crossing, tip: Tip }

// What has been found at one plane.
pub data Section {
  // The index of its plane, in the list that the slicer was made with.
  plane: Size,
  // The sum of its outlines' areas, or none if it has any loose ends.
  area: F64?,
  // How many closed outlines have been handed over.
  outline_count: Int,
  // Two for each open chain, sorted by their edges.
  loose_ends: List<LooseEnd>,
}

pub type Builder {
  pub readonly index: Size,
  pub readonly plane: Plane,
  chains: Chains,
  closed_area: Area,
  outline_count: Int = 0,
}

pub fn Builder.new(index: Size, plane: Plane) -> Builder {
  claim result.index == index and result.plane == plane

  Builder { index, plane, chains: Chains.new(), closed_area: Area.zero(plane.normal) }
}

// Cuts the triangle, and appends any outlines that it closes.
pub fn Builder.add(edit self, triangle: Triangle, edit closed: List<Outline>) {
  claim @index == old @index and @plane == old @plane

  for found in cut.segments(triangle, @plane) {
    cut.Segment { from, to } = found else continue
    (turn, corner) = if from.upper == to.upper {
      (Turn.new_lower, to.lower)
    } else if from.lower == to.lower {
      (Turn.new_upper, to.upper)
    } else {
      (Turn.along, to.upper)
    }

    piece = Piece { from, to, from_hash: from.hash(), to_hash: to.hash(), corner, turn }
    if @chains.add(piece) is some(crossings) { @close(crossings, edit closed) }
  }
}

fn Builder.close(edit self, crossings: [Crossing], edit closed: List<Outline>) {
  points = outline.points_of(@plane, crossings)
  if outline.is_graze(@plane.normal, points) { return }

  area = Area.inside(@plane.normal, points)
  @closed_area.add(area)
  @outline_count += 1
  closed.push(Outline { plane: @index, points, area: area.value() })
}

pub fn Builder.report(self) -> Section {
  claim result.plane == @index
  claim (result.area is none) == (result.loose_ends.size > 0)

  loose_ends = @chains.ends.list()
    .map(((edge, tip)) => { LooseEnd { position: @plane.position_of(edge), edge, tip } })

  area = if loose_ends.is_empty() { some(@closed_area.value()) } else { none }
  Section { plane: @index, area, outline_count: @outline_count, loose_ends }
}
