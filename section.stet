// Builds the section at one plane, a segment or a face at a time.

import ./chains { Chains, Piece, Ring }
import ./ends { Tip }
import ./geometry { Crossing, Plane, Position, View, point_at }
import ./outline { Area, Tracer }
import ./sheet { Edge, Sheet }

// A closed outline. Seen from above its plane, it runs counterclockwise around the hull, and
// clockwise around a hollow in it.
pub data Outline {
  // The index of its plane, in the list that the slicer was made with.
  plane: Size,
  // They start at the least by x, then y, then z. The last joins the first, which isn't repeated.
  points: List<Position>,
  // In square grid units. It's negative around a hollow.
  area: F64,
}

// A place where a chain starts or stops, because no triangle carries it on across that edge.
pub data LooseEnd { position: Position, edge: Crossing, tip: Tip }

// What has been found at one plane.
pub data Section {
  // The index of its plane, in the list that the slicer was made with.
  plane: Size,
  // The sum of its outlines' areas, or none if it has any loose ends.
  area: F64?,
  // How many closed outlines have been handed over.
  outline_count: Int,
  // Two for each open chain, sorted by their edges.
  loose_ends: List<LooseEnd>,
}

// An edge has a segment in the sheet, or ends in the chains, but never both.
pub type Builder {
  pub readonly chains: Chains = Chains.new(),
  sheet: Sheet = Sheet.new(),
  pub readonly view: View,
  index: Size,
  plane: Plane,
  outline_count: Int = 0,
  closed_area: Area,
}

pub fn Builder.new(index: Size, plane: Plane) -> Builder {
  Builder { view: plane.normal.view(), index, plane, closed_area: Area.zero(plane.normal) }
}

// Adds a segment, and appends the outline if it closes one.
pub inline fn Builder.add(edit self, piece: Piece, edit closed: List<Outline>) {
  if not @sheet.is_empty() {
    @move_to_chains(piece.from, edit closed)
    @move_to_chains(piece.to, edit closed)
  }

  if @chains.add(piece) is some(ring) { @close(ring, edit closed) }
}

// Returns the sides of a triangle that lies in the plane.
inline fn Builder.edges_of(self, corners: [i32]) -> [Edge; 3] {
  (a, b, c) = (@view.pack(corners[0..3]), @view.pack(corners[3..6]), @view.pack(corners[6..9]))
  [Edge { from: a, to: b }, Edge { from: b, to: c }, Edge { from: c, to: a }]
}

// Starts to fetch what add_face will need.
pub inline fn Builder.prefetch_face(self, corners: [i32]) {
  if @sheet.is_small() { return }
  for edge in @edges_of(corners) { @sheet.prefetch(edge.hash()) }
  (a, b, c) =
    (point_at(corners, 0).hash(), point_at(corners, 1).hash(), point_at(corners, 2).hash())
  for hash in [a +% b, b +% c, c +% a] { @chains.ends.prefetch_slot(hash) }
}

// Adds the three segments of a face that lies in the plane and looks up.
pub fn Builder.add_face(edit self, corners: [i32], edit closed: List<Outline>) {
  require corners.size == 9

  edges = @edges_of(corners)
  hashes = [edges[0].hash(), edges[1].hash(), edges[2].hash()]
  for side in 0..3 {
    waited = @sheet.remove(edges[side], hashes[side])
    if waited is :opposite { continue }

    start = Crossing { upper: point_at(corners, side), lower: point_at(corners, (side + 1) % 3) }

    // A wrong guess only sends the segment to the chains, which can take any.
    if waited is :nothing and @chains.ends.guess(start.hash()) is none {
      @sheet.add(edges[side], hashes[side])
    } else {
      if waited is :same { @chain_along(start, edit closed) }
      @chain_along(start, edit closed)
    }
  }
}

// Moves any segment that the sheet has along this edge to the chains.
fn Builder.move_to_chains(edit self, crossing: Crossing, edit closed: List<Outline>) {
  Crossing { upper, lower } = crossing
  if @plane.height_of(lower) != 0 { return }

  edge = Edge {
    from: @view.pack([upper.x, upper.y, upper.z]),
    to: @view.pack([lower.x, lower.y, lower.z]),
  }

  match @sheet.remove(edge, edge.hash()) {
    :same => @chain_along(crossing, edit closed)
    :opposite => @chain_along(crossing.reversed(), edit closed)
    :nothing => {}
  }
}

// Gives the chains a segment that runs along an edge in the plane.
fn Builder.chain_along(edit self, from: Crossing, edit closed: List<Outline>) {
  piece = Piece {
    from,
    to: from.reversed(),
    from_hash: from.hash(),
    to_hash: from.hash(),
    turn: :along,
  }

  if @chains.add(piece) is some(ring) { @close(ring, edit closed) }
}

fn Builder.close(edit self, ring: Ring, edit closed: List<Outline>) {
  var tracer = Tracer.new(@plane, ring.start, @chains.least_ring_size())
  @chains.remove(ring, crossing => tracer.add(crossing))
  var points = tracer.finish()
  if outline.is_graze(@plane.normal, points) { return }

  points.shrink_to_fit()
  area = Area.inside(@plane.normal, points)
  @closed_area.add(area)
  @outline_count += 1
  closed.push(Outline { plane: @index, points, area: area.value() })
}

pub fn Builder.report(self, index: Size) -> Section {
  claim result.plane == index
  claim (result.area is none) == (result.loose_ends.size > 0)

  var tips = @chains.ends.list()
  for start in @sheet.starts(@plane) { tips.extend([(start, :start), (start.reversed(), :end)]) }
  tips.sort_by(((edge, _)) => edge)
  loose_ends =
    tips.map(((edge, tip)) => { LooseEnd { position: @plane.position_of(edge), edge, tip } })

  area = if loose_ends.is_empty() { some(@closed_area.value()) } else { none }
  Section { plane: index, area, outline_count: @outline_count, loose_ends }
}
