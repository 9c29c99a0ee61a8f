// Helpers that the tests share, for comparing what's drawn with what should be. They work on
// straight lines between points of the grid, in exact integers.

import ./cut
import ./geometry { Plane, Point, Position, Triangle }
import ./section { Outline }
import ./shapes { whole }

pub type Vector = [Int; 3]
pub type Line = (Vector, Vector)

pub fn vector_to(p: Point) -> Vector { [p.x, p.y, p.z] }

pub fn minus(a: Vector, b: Vector) -> Vector { [a[0] - b[0], a[1] - b[1], a[2] - b[2]] }

// The direction from which the three are seen to run counterclockwise. It's zero for a sliver.
pub fn facing(a: Vector, b: Vector, c: Vector) -> Vector {
  (u, v) = (minus(b, a), minus(c, a))
  [u[1] * v[2] - u[2] * v[1], u[2] * v[0] - u[0] * v[2], u[0] * v[1] - u[1] * v[0]]
}

pub fn lines_of(outline: Outline) -> List<Line> {
  lines_along(outline.points + outline.points[..1])
}

pub fn lines_along(points: [Position]) -> List<Line> {
  corners: List<Vector> = points.map(p => [whole(p.x), whole(p.y), whole(p.z)])
  List.filled_by(corners.size - 1, at => (corners[at], corners[at + 1]))
}

// Returns the triangles' own segments, but for those of no length.
pub fn lines_cut(mesh: [Triangle], at: Plane) -> List<Line> {
  mesh
    .flat_map(t => cut.segments(t, at).filter_map(found => found))
    .flat_map(one => lines_along([at.position_of(one.from), at.position_of(one.to)]))
    .filter(((a, b)) => a != b)
}

// Whether any of the lines runs back over any part of another.
pub fn any_runs_back(lines: [Line]) -> Bool {
  lines.any(((a, b)) => lines.any(((c, d)) => {
    max(a, d) < min(b, c) and facing(a, b, c) == [0, 0, 0] and facing(a, b, d) == [0, 0, 0]
  }))
}

// For each point and direction, how many more of the lines start there than end there. That's the
// same however they're divided, and a line that's drawn both ways doesn't cancel.
pub fn turns_of(lines: [Line]) -> Map<(Vector, Vector), Int> {
  var turns = Map<(Vector, Vector), Int>()
  for (a, b) in lines {
    [x, y, z] = minus(b, a)
    steps = x.abs().gcd(y.abs()).gcd(z.abs())
    direction = [x / steps, y / steps, z / steps]
    turns.get_or_insert((a, direction), 0) += 1
    turns.get_or_insert((b, direction), 0) -= 1
  }

  turns.filter((_, count) => count != 0)
}

// Whether two sets of lines are the same, once whatever either draws both ways has canceled. They
// are if the first, together with the second reversed, draws as much in each direction as back.
pub fn add_up_the_same(lines: [Line], others: [Line]) -> Bool {
  both = lines + reversed(others)
  turns_of(both) == turns_of(reversed(both))
}

fn reversed(lines: [Line]) -> List<Line> { lines.map(((a, b)) => (b, a)) }

test "lines add up the same however they're divided, and only what's drawn both ways cancels" {
  (a, b, c, off) = ([0, 0, 0], [2, 2, 0], [6, 6, 0], [0, 1, 0])
  expect add_up_the_same([(a, c)], [(b, c), (a, b)]) and add_up_the_same([(a, c), (c, b)], [(a, b)])
  expect not add_up_the_same([(a, c)], [(c, a)]) and not add_up_the_same([(a, c)], [(a, c), (a, b)])
  expect not add_up_the_same([(a, b), (b, off), (off, a)], [])
}
