// The slicer with nothing done for speed. The real one has to give just the same answers, bit for
// bit and push for push, even for a broken mesh.

import math { ExactSum }
import ./cut
import ./ends { Tip }
import ./geometry { Crossing, Normal, Plane, Position, Triangle }
import ./seams { Seams }
import ./section { Curve, LooseEnd, Outline, Section }
import ./unfinished { Chain, Unfinished }

pub type PlainSlicer { sections: List<PlainSection> }

type PlainSection {
  index: Size,
  plane: Plane,
  // Each segment's start, the number of the segment that follows it, and its end.
  segments: List<(Crossing, Size?, Crossing)> = [],
  // The segments that have a loose tip at each crossing, with the latest last.
  tips: Map<(Crossing, Tip), List<Size>> = Map(),
  // The rings before they're sewn, so that a section's area doesn't rely on that. A plate's is
  // here backward too, which takes away what rounding gave it.
  rings: List<List<Position>> = [],
  seams: Seams = Seams.new(),
  outline_count: Int = 0,
}

pub fn PlainSlicer.new(planes: [Plane]) -> PlainSlicer {
  sections = List.filled_by(planes.size, index => PlainSection { index, plane: planes[index] })
  PlainSlicer { sections }
}

// Outlines come by normal, then by the triangle that closed them, and then by offset.
pub fn PlainSlicer.push(edit self, triangles: [Triangle]) -> List<Outline> {
  normals = @sections.map(section => section.plane.normal)
  var closed = List<((Int, Int, Int), Outline)>()
  for edit section in @sections {
    plane = section.plane
    for at, triangle in triangles {
      for found in cut.segments(triangle, plane) {
        segment = found else continue
        ring = section.join(segment.from, segment.to) else continue
        rank = (normals.find(plane.normal) else panic("it's listed"), at, plane.offset)
        for outline in section.close(ring) { closed.push((rank, outline)) }
      }
    }
  }

  closed.sorted_by(((rank, _)) => rank).map(((_, outline)) => outline)
}

// Every ring goes through the seams, whether or not it meets a sliver or doubles back.
fn PlainSection.close(edit self, ring: [Crossing]) -> List<Outline> {
  @rings.push(points_of(@plane, ring))
  finished = @seams.add(@plane, ring)
  for sewn in finished {
    if is_plate(@plane, sewn) { @rings.push(points_of(@plane, sewn).reversed()) }
  }

  outlines = finished
    .filter(sewn => not is_plate(@plane, sewn))
    .map(sewn => points_of(@plane, sewn))
    .filter(points => not is_graze(@plane.normal, points))
    .map(points => Outline { plane: @index, points, area: area(@plane.normal, [points]) })
  @outline_count += outlines.size
  outlines
}

pub fn PlainSlicer.report(self) -> List<Section> { @sections.map(section => section.report()) }

fn PlainSection.report(self) -> Section {
  var loose_ends = List<LooseEnd>()
  for (edge, tip), waiting in @tips {
    for _ in waiting {
      loose_ends.push(LooseEnd { position: position_of(@plane, edge), edge, tip })
    }
  }

  Section {
    plane: @index,
    area: if loose_ends.is_empty() { some(area(@plane.normal, @rings)) } else { none },
    outline_count: @outline_count,
    loose_ends: loose_ends.sorted_by(end => end.edge),
    immersed: [],
  }
}

pub fn PlainSlicer.curves(self) -> List<List<Curve>> { @sections.map(section => section.curves()) }

fn PlainSection.curves(self) -> List<Curve> {
  var chains = List<Chain>()
  for (edge, tip), firsts in @tips {
    if tip is :end { continue }
    for first in firsts {
      var chain: Chain = [edge], next = some(first)
      while next is some(at) {
        chain.push(@segments[at].2)
        next = @segments[at].1
      }

      chains.push(chain)
    }
  }

  Unfinished { open, waiting } = Unfinished.new(@plane, chains, @seams)
  var drawn = open.map(chain => chain.map(crossing => position_of(@plane, crossing)))
  for points in waiting.map(ring => points_of(@plane, ring)).sorted() {
    drawn.push(points + points[..1])
  }

  for edit points in drawn { points.dedup() }
  drawn.map(points => Curve { points })
}

// Adds a segment, and returns the crossings of the chain that it closes.
fn PlainSection.join(edit self, from: Crossing, to: Crossing) -> List<Crossing>? {
  added = @segments.size
  @segments.push((from, none, to))
  match @tips.get_or_insert((from, :end), []).pop() {
    some(before) => @segments[before].1 = added
    none => @tips.get_or_insert((from, :start), []).push(added)
  }

  match @tips.get_or_insert((to, :start), []).pop() {
    some(after) => @segments[added].1 = after
    none => @tips.get_or_insert((to, :end), []).push(added)
  }

  var crossings = List<Crossing>(), at = added
  loop {
    at = try @segments[at].1
    crossings.push(@segments[at].0)
    if at == added { return crossings }
  }
}

pub fn points_of(plane: Plane, crossings: [Crossing]) -> List<Position> {
  least = crossings.find_min_by(crossing => (position_of(plane, crossing), crossing))
  var points = crossings.map(crossing => position_of(plane, crossing))
  points.rotate_left(least else panic("a chain has a segment"))
  points.dedup()
  if points.size > 1 and points.first() == points.last() { _ = points.pop() }
  points
}

pub fn position_of(plane: Plane, crossing: Crossing) -> Position {
  Crossing { upper, lower } = crossing
  height = plane.height_of(upper)
  drop = height - plane.height_of(lower)
  Position {
    x: interpolate(upper.x, lower.x, height, drop),
    y: interpolate(upper.y, lower.y, height, drop),
    z: interpolate(upper.z, lower.z, height, drop),
  }
}

fn interpolate(from: i32, to: i32, part: i128, whole: i128) -> F64 {
  if part == 0 { return F64(from) }
  scaled = (Int(to) - from) * part
  F64(from + scaled / whole) + F64(scaled % whole) / F64(whole)
}

pub fn area(normal: Normal, outlines: [List<Position>]) -> F64 {
  var twice_shadow = ExactSum.new()
  for points in outlines {
    for at, point in points {
      (from, to) = (shadow(normal, point), shadow(normal, points[(at + 1) % points.size]))
      twice_shadow.add_product(from.0, to.1)
      twice_shadow.add_product(-from.1, to.0)
    }
  }

  (x, y, z) = (F64(normal.x), F64(normal.y), F64(normal.z))
  stretch = (x * x + y * y + z * z).sqrt() / max(x.abs(), max(y.abs(), z.abs()))
  twice_shadow.value() / 2.0 * stretch
}

fn is_graze(normal: Normal, points: [Position]) -> Bool {
  second =
    points.first_where(point => shadow(normal, point) != shadow(normal, points[0])) else return true
  points.all(point => area(normal, [[points[0], second, point]]) == 0.0)
}

// Whether the corners that put a ring's points where they are all lie in one plane, besides this.
fn is_plate(plane: Plane, ring: [Crossing]) -> Bool {
  corners = ring.flat_map(one => {
    [one.upper, if plane.height_of(one.upper) == 0 { one.upper } else { one.lower }]
  })

  off = corners.first_where(corner => plane.height_of(corner) != 0) else return false
  ways = corners.map(p => [i128(p.x) - off.x, i128(p.y) - off.y, i128(p.z) - off.z])
  u = ways.first_where(way => way != [0; 3]) else return true
  normals = ways.map(v => [0, 1, 2].map(k => {
    u[(k + 1) % 3] * v[(k + 2) % 3] - u[(k + 2) % 3] * v[(k + 1) % 3]
  }))

  n = normals.first_where(normal => normal.any(part => part != 0)) else return true
  ways.all(v => n[0] * v[0] + n[1] * v[1] + n[2] * v[2] == 0)
}

fn shadow(normal: Normal, point: Position) -> (F64, F64) {
  views = [(normal.x, point.y, point.z), (normal.y, point.z, point.x), (normal.z, point.x, point.y)]
  (toward, u, v) = views.min_by(view => -Int(view.0).abs()) else panic("there are three")
  if toward > 0 { (u, v) } else { (v, u) }
}
