// What callers get back: outlines as they close, and each plane's section and curves.

import ./ends { Tip }
import ./geometry { Crossing, Plane, Position }
import ./measures { Immersed }
import ./rules

// A closed outline. Seen from above its plane, it runs counterclockwise around the hull, and
// clockwise around a hollow in it.
pub data Outline {
  // The index of its plane, in the list that the slicer was made with.
  plane: Size,
  // They start at the least by x, then y, then z. The last joins the first, which isn't repeated.
  points: List<Position>,
  // In square grid units. It's negative around a hollow.
  area: F64,
}

// A place where a chain starts or stops, because no triangle carries it on across that edge.
pub data LooseEnd { position: Position, edge: Crossing, tip: Tip }

// An open chain, or an outline that's waiting for one. It runs the way that an outline does.
pub data Curve {
  // They lead from a loose start to a loose end, and none is repeated by the next. A waiting
  // outline ends where it starts.
  points: List<Position>,
}

// What has been found at one plane.
pub data Section {
  // The index of its plane, in the list that the slicer was made with.
  plane: Size,
  // The sum of its outlines' areas, or none if it has any loose ends.
  area: F64?,
  // How many closed outlines have been handed over.
  outline_count: Int,
  // Two for each open chain, sorted by their edges.
  loose_ends: List<LooseEnd>,
  // The figures for each water, in the waters' order, or none if a loose end is under it.
  immersed: List<Immersed?>,
}

// How many loose ends of one kind it reports on an edge.
pub spec fn Section.tips_at(self, edge: Crossing, tip: Tip) -> Int {
  @loose_ends.count(end => end.edge == edge and end.tip == tip)
}

// Whether it has figures for just those waters that none of its loose ends is under.
pub spec fn Section.has_figures_for(self, waters: [Plane], plane: Plane) -> Bool {
  @immersed.size == waters.size and every at, water in waters {
    (@immersed[at] is none) == any end in @loose_ends { rules.is_under(plane, water, end.edge) }
  }
}
