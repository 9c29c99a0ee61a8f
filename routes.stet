// A triangle's segments depend only on which side of the plane each corner is on, so they're worked
// out once for each pattern of sides, as the library is built.

import ./cut { Segment, Turn, segments_of }
import ./geometry { Crossing, Normal, Plane, Point, Triangle }
import ./rules { has_three_corners, height, is_cut, lift }

// A triangle's corners are numbered from 0.
type Corner = u8 where it < 3

// A segment, by the corners of the edge that it starts on and the edge that it ends on.
pub data Route {
  from_upper: Corner,
  from_lower: Corner,
  to_upper: Corner,
  to_lower: Corner,
  turn: Turn,
}

// Three digits in base 3, each of which is 0 for a corner below the plane, 1 on it or 2 above it.
// A face in the plane is 111 if it looks up, and has a pattern after all the others if it doesn't.
pub type Pattern = Int where 0 <= it < 28

pub const face_up: Pattern = 13
pub const face_down: Pattern = 27

pub const by_pattern: List<List<Route>> = List.filled_by(28, pattern => routes_of(pattern))

// Here a face in the plane is taken to look up.
pub spec fn pattern_at(triangle: Triangle, plane: Plane) -> Int {
  9 * digit(plane, triangle.a) + 3 * digit(plane, triangle.b) + digit(plane, triangle.c)
}

pub spec fn pattern_to_follow(triangle: Triangle, plane: Plane) -> Int {
  sides = pattern_at(triangle, plane)
  if sides == face_up and lift(triangle, plane.normal) <= 0 { face_down } else { sides }
}

spec fn digit(plane: Plane, corner: Point) -> Int {
  if height(plane, corner) < 0 { 0 } else if height(plane, corner) == 0 { 1 } else { 2 }
}

pub spec fn Route.across(self, triangle: Triangle) -> Segment {
  corners = [triangle.a, triangle.b, triangle.c]
  Segment {
    from: Crossing { upper: corners[@from_upper], lower: corners[@from_lower] },
    to: Crossing { upper: corners[@to_upper], lower: corners[@to_lower] },
  }
}

// The table gives any triangle just the segments that the rule does.
pub proof fn table_follows_the_rule(triangle: Triangle, plane: Plane, pattern: Pattern) {
  require has_three_corners(triangle), pattern == pattern_to_follow(triangle, plane)
  claim by_pattern[pattern].map(route => route.across(triangle)) == segments_of(triangle, plane)
  claim every route in by_pattern[pattern] {
    Segment { from, to } = route.across(triangle)
    route.turn.joins(from, to) and is_cut(plane, from) and is_cut(plane, to)
  }

  cases pattern
}

// Cuts a sample triangle, each of whose corners has its number as its x.
fn routes_of(pattern: Int) -> List<Route> {
  (sides, y) = if pattern == face_down { (face_up, -1) } else { (pattern, 1) }
  sample = Triangle {
    a: Point { x: 0, y: 0, z: i32(sides / 9 - 1) },
    b: Point { x: 1, y: 0, z: i32(sides / 3 % 3 - 1) },
    c: Point { x: 2, y: i32(y), z: i32(sides % 3 - 1) },
  }

  cut.segments(sample, Plane { normal: Normal { x: 0, y: 0, z: 1 }, offset: 0 })
    .filter_map(found => found.map(segment => route_of(segment)))
}

fn route_of(segment: Segment) -> Route {
  Segment { from, to } = segment
  Route {
    from_upper: u8(from.upper.x),
    from_lower: u8(from.lower.x),
    to_upper: u8(to.upper.x),
    to_lower: u8(to.lower.x),
    turn: if from.upper == to.upper {
      :new_lower
    } else if from.lower == to.lower {
      :new_upper
    } else {
      :along
    },
  }
}
