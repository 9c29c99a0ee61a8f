// Takes one plane's segments and faces as they come, and joins them into rings.
//
// A face's segments wait in the sheet, where most of them cancel. Any other segment goes to the
// chains, and takes with it whatever the sheet has along the same edges.

import ./chains { Chains, Piece }
import ./cut { Segment, Tally }
import ./ends { Tip }
import ./geometry { Crossing, Plane, Point, View, point_at, triangle_at }
import ./rings { Rings }
import ./rules { height, is_cut }
import ./section { Outline }
import ./sheet { Edge, Sheet }
import ./unfinished { Chain }

pub type Builder {
  pub readonly chains: Chains = Chains.new(),
  sheet: Sheet = Sheet.new(),
  pub readonly view: View,
  pub readonly plane: Plane,
  pub readonly rings: Rings,
}
  claim @rings.plane == @plane and @chains.closing is none
  // **Finished outlines aren't kept,** whatever is still open.
  claim @chains.is_trim()
  claim @view.toward(@plane.normal) > 0
  claim every edge: Edge {
    @sheet.count(edge) == 0
      or any start: Crossing { lies_in(@plane, start) and packed(@view, start) == edge }
  }
  // An edge has one segment in the sheet, or ends in the chains, but never both.
  claim every edge: Crossing {
    @in_sheet(edge) == 0
      or (@in_sheet(edge) == 1
        and @in_sheet(edge.reversed()) == 0
        and @chains.ends.surplus(edge) == 0
        and @chains.ends.surplus(edge.reversed()) == 0)
  }

// How many more of its segments start at an edge than end there.
pub spec fn Builder.surplus(self, edge: Crossing) -> Int {
  @chains.ends.surplus(edge) + @in_sheet(edge) - @in_sheet(edge.reversed())
}

// How many times it has a segment, whether that's in a ring, an open chain or the sheet.
pub spec fn Builder.copies(self, segment: Segment) -> Int {
  @rings.copies(segment)
    + @chains.steps.copies(segment)
    + if segment == cut.along(segment.from) { @in_sheet(segment.from) } else { 0 }
}

pub spec fn Builder.tally(self, what: Tally) -> Int {
  match what {
    :surplus(edge) => @surplus(edge)
    :copies(segment) => @copies(segment)
  }
}

// Whether it has taken just these segments since it was `before`.
pub spec fn Builder.has_taken(self, before: Builder, segments: [Segment]) -> Bool {
  @plane == before.plane
    and @rings.finished.index == before.rings.finished.index
    and every what: Tally {
      @tally(what) == before.tally(what) + segments.sum(segment => segment.tally(what))
    }
}

// Whether a list has gained just the outlines of the rings that have closed since then.
pub spec fn Builder.has_handed(
  self,
  before: Builder,
  closed: [Outline],
  earlier: [Outline],
) -> Bool {
  every given: Outline {
    closed.count_of(given) - earlier.count_of(given)
      == @rings.handed(given) - before.rings.handed(given)
  }
}

// How many of the sheet's segments start at a crossing.
spec fn Builder.in_sheet(self, start: Crossing) -> Int {
  if lies_in(@plane, start) { @sheet.count(packed(@view, start)) } else { 0 }
}

spec fn Builder.is_off_sheet(self, edge: Crossing) -> Bool {
  @in_sheet(edge) == 0 and @in_sheet(edge.reversed()) == 0
}

spec fn lies_in(plane: Plane, edge: Crossing) -> Bool {
  height(plane, edge.upper) == 0 and height(plane, edge.lower) == 0
}

spec fn packed(view: View, start: Crossing) -> Edge {
  Edge { from: view.packed(start.upper), to: view.packed(start.lower) }
}

pub spec fn Builder.open_chain_with(self, segment: Segment) -> [Segment] {
  if @chains.steps.copies(segment) == 0 {
    [segment]
  } else {
    @chains.steps.chain(@chains.first_with(segment))
  }
}

// A segment that isn't in a ring is in a chain that has a loose end.
pub proof fn open_segment_leads_to_an_end(builder: Builder, segment: Segment) {
  spec chain = builder.open_chain_with(segment)

  claim builder.copies(segment) >= builder.rings.copies(segment)
  claim if builder.copies(segment) != builder.rings.copies(segment) {
    chain.has(segment)
      and cut.is_chain(chain)
      and builder.surplus(chain[chain.size - 1].to) < 0
      and every other in chain { builder.copies(other) > 0 }
  }

  if builder.chains.steps.copies(segment) != 0 {
    chains.open_segment_leads_to_an_end(builder.chains, segment)
  }
}

// Whether it has no slots for segments, ends or faces' edges, and no ring or sliver in its seams. A
// list's spare capacity isn't seen.
pub spec fn Builder.keeps_nothing(self) -> Bool {
  @chains.steps.size() == 0
    and @chains.ends.keeps_nothing()
    and @sheet.tables.is_empty()
    and @rings.seams.keeps_nothing()
}

pub proof fn finished_builder_keeps_nothing(builder: Builder) {
  require every edge: Crossing { builder.surplus(edge) == 0 }
  require builder.rings.seams.keeps_nothing()
  claim builder.keeps_nothing()

  prove every number: Size { not builder.chains.ends.waits(number) }

  prove builder.sheet.is_empty() and builder.chains.ends.is_empty()
}

// No other edge in the plane is packed as this one is, in either direction.
proof fn packs_uniquely(plane: Plane, view: View, edge: Crossing) {
  require view.toward(plane.normal) > 0, lies_in(plane, edge)
  claim every point: Point {
    if height(plane, point) == 0 {
      (view.packed(point) == view.packed(edge.upper)) == (point == edge.upper)
        and (view.packed(point) == view.packed(edge.lower)) == (point == edge.lower)
    }
  } by {
    geometry.packing_loses_nothing(plane, view, point, edge.upper)
    geometry.packing_loses_nothing(plane, view, point, edge.lower)
  }
}

pub fn Builder.new(index: Size, plane: Plane, waters: [Plane]) -> Builder {
  proved require not plane.normal.is_zero()
  claim result.rings.finished.index == index
    and result.rings.all.is_empty()
    and result.plane == plane
  claim result.rings.finished.waters == waters and every what: Tally { result.tally(what) == 0 }

  Builder { view: plane.normal.view(), plane, rings: Rings.new(index, plane, waters) }
}

// Adds a segment, and appends the outline if it closes one.
pub inline fn Builder.add(edit self, piece: Piece, edit closed: List<Outline>) {
  proved require piece.is_valid() and is_cut(@plane, piece.from) and is_cut(@plane, piece.to)
  claim @has_taken(old self, [piece.segment()])
  claim @has_handed(old self, closed, old closed)

  if not @sheet.is_empty() {
    @move_to_chains(piece.from, edit closed)
    @move_to_chains(piece.to, edit closed)
  }

  @chain(piece, edit closed)
}

// Returns the sides of a triangle that lies in the plane.
inline fn Builder.edges_of(self, corners: [i32]) -> [Edge; 3] {
  (a, b, c) = (@view.pack(corners[0..3]), @view.pack(corners[3..6]), @view.pack(corners[6..9]))
  [Edge { from: a, to: b }, Edge { from: b, to: c }, Edge { from: c, to: a }]
}

// Starts to fetch what add_face will need.
pub inline fn Builder.prefetch_face(self, corners: [i32]) {
  if @sheet.is_small() { return }
  for edge in @edges_of(corners) { @sheet.prefetch(edge.hash()) }
  (a, b, c) =
    (point_at(corners, 0).hash(), point_at(corners, 1).hash(), point_at(corners, 2).hash())
  for hash in [a +% b, b +% c, c +% a] { @chains.ends.prefetch_slot(hash) }
}

// Adds the three segments of a face that lies in the plane and looks up.
pub fn Builder.add_face(edit self, corners: [i32], edit closed: List<Outline>) {
  require corners.size == 9
  proved require cut.is_face_in(triangle_at(corners, 0), @plane)
  claim @has_taken(old self, cut.sides_of(triangle_at(corners, 0)))
  claim @has_handed(old self, closed, old closed)

  spec sides = cut.sides_of(triangle_at(corners, 0))
  edges = @edges_of(corners)
  hashes = [edges[0].hash(), edges[1].hash(), edges[2].hash()]
  for side in 0..3 {
    invariant @has_taken(old self, sides[..side]) and @has_handed(old self, closed, old closed)

    prove sides[side] == cut.along(side_of(corners, side))
    @add_side(corners, side, edges[side], hashes[side], edit closed)
  }
}

inline fn side_of(corners: [i32], side: Size) -> Crossing {
  require corners.size == 9, side < 3

  Crossing { upper: point_at(corners, side), lower: point_at(corners, (side + 1) % 3) }
}

inline fn Builder.add_side(
  edit self,
  corners: [i32],
  side: Size,
  edge: Edge,
  hash: u64,
  edit closed: List<Outline>,
) {
  proved require corners.size == 9 and side < 3
  proved require lies_in(@plane, side_of(corners, side))
    and side_of(corners, side).upper != side_of(corners, side).lower
  proved require edge == packed(@view, side_of(corners, side)) and hash == edge.hash()
  claim @has_taken(old self, [cut.along(side_of(corners, side))])
  claim @has_handed(old self, closed, old closed)

  proof packs_uniquely(@plane, @view, side_of(corners, side))
  waited = @sheet.remove(edge, hash)
  if waited is :opposite {
    @rings.note_canceled(proof_only(side_of(corners, side)))
    return
  }

  start = side_of(corners, side)

  // A wrong guess only sends the segment to the chains, which can take any.
  if waited is :nothing and @chains.ends.guess(start.hash()) is none {
    @sheet.add(edge, hash)
  } else {
    if waited is :same { @chain_along(start, edit closed) }
    @chain_along(start, edit closed)
  }
}

// Moves any segment that the sheet has along this edge to the chains.
fn Builder.move_to_chains(edit self, crossing: Crossing, edit closed: List<Outline>) {
  proved require is_cut(@plane, crossing)
  claim @is_off_sheet(crossing)
  claim every other: Crossing { @in_sheet(other) <= (old self).in_sheet(other) }
  claim @has_taken(old self, [])
  claim @has_handed(old self, closed, old closed)

  Crossing { upper, lower } = crossing
  if @plane.height_of(lower) != 0 { return }

  edge = Edge {
    from: @view.pack([upper.x, upper.y, upper.z]),
    to: @view.pack([lower.x, lower.y, lower.z]),
  }

  proof packs_uniquely(@plane, @view, crossing)
  prove edge == packed(@view, crossing)
  match @sheet.remove(edge, edge.hash()) {
    :same => @chain_along(crossing, edit closed)
    :opposite => @chain_along(crossing.reversed(), edit closed)
    :nothing => {}
  }
}

// Gives the chains a segment that runs along an edge in the plane.
fn Builder.chain_along(edit self, from: Crossing, edit closed: List<Outline>) {
  proved require @is_off_sheet(from)
  claim identical(@sheet, old @sheet)
  claim @has_taken(old self, [cut.along(from)])
  claim @has_handed(old self, closed, old closed)

  piece = Piece {
    from,
    to: from.reversed(),
    from_hash: from.hash(),
    to_hash: from.hash(),
    turn: :along,
  }

  @chain(piece, edit closed)
}

// Every segment reaches the chains through here, so that a ring is taken out as soon as it closes,
// and spare room is always given back.
inline fn Builder.chain(edit self, piece: Piece, edit closed: List<Outline>) {
  proved require piece.is_valid() and @is_off_sheet(piece.from) and @is_off_sheet(piece.to)
  claim identical(@sheet, old @sheet)
  claim @has_taken(old self, [piece.segment()])
  claim @has_handed(old self, closed, old closed)

  if @chains.add(piece) is some(walk) { @rings.close(edit @chains, walk, edit closed) }
  @chains.trim()
}

// Returns the tips of everything that's open, in no order.
pub fn Builder.tips(self) -> List<(Crossing, Tip)> {
  claim every edge: Crossing {
    every tip: Tip { result.count_of((edge, tip)) == tip.count_in(@surplus(edge)) }
  }

  var tips = @chains.ends.list()
  tips.append(@sheet_tips())
  tips
}

// Returns the open chains, in no order. Each segment in the sheet is one of them.
pub fn Builder.open_chains(self) -> List<Chain> {
  claim if @keeps_nothing() { result.is_empty() }

  var open = @chains.list()
  if not @sheet.is_empty() {
    for (edge, tip) in @sheet_tips() {
      if tip is :start { open.push([edge, edge.reversed()]) }
    }
  }

  open
}

// Returns both tips of each segment in the sheet.
fn Builder.sheet_tips(self) -> List<(Crossing, Tip)> {
  claim every edge: Crossing {
    result.count_of((edge, :start)) == @in_sheet(edge)
      and result.count_of((edge, :end)) == @in_sheet(edge.reversed())
  }

  var tips = List<(Crossing, Tip)>()
  waiting = @sheet.list()
  for done, segment in waiting {
    invariant every edge: Crossing {
      tips.count_of((edge, :start))
        == if lies_in(@plane, edge) { waiting[..done].count_of(packed(@view, edge)) } else { 0 }
    }

    invariant every edge: Crossing {
      tips.count_of((edge, :end)) == tips.count_of((edge.reversed(), :start))
    }

    start = Crossing {
      upper: @plane.unpack(@view, segment.from),
      lower: @plane.unpack(@view, segment.to),
    }

    prove @sheet.count(segment) > 0
    prove lies_in(@plane, start) and packed(@view, start) == segment
    tips.push((start, :start))
    tips.push((start.reversed(), :end))
  }

  tips
}
