import random
import ./area { Area }
import ./shapes { at, plane }

fn around(plane: Plane, points: [Position]) -> Measures {
  Measures.along(plane.normal.view(), points + points[..1])
}

fn square(x: F64, y: F64, width: F64) -> List<Position> {
  [at(x, y), at(x + width, y), at(x + width, y + width), at(x, y + width)]
}

const floor = plane(0, 0, 1, 0)

test "a sloping border is measured in its own plane" {
  slope = plane(0, 3, 4, 12)
  corners = [at(0.0, 0.0, 3.0), at(0.0, 4.0, 0.0), at(-2.0, 4.0, 0.0), at(-2.0, 0.0, 3.0)]
  expect around(slope, corners).figures(slope)
    == Immersed { area: 10.0, centroid: at(-1.0, 2.0, 1.5), girth: 14.0 }
}

test "a small area has its centroid far from the origin" {
  far = 2_147_483_000.25
  expect around(floor, square(far, -far, 0.5)).figures(floor)
    == Immersed { area: 0.25, centroid: at(far + 0.25, 0.25 - far), girth: 2.0 }
}

test "a hollow can take away nearly all of a huge area, or all of it" {
  (low, width) = (-2_147_483_647.0, 4_000_000_001.0)
  var measures = around(floor, square(low, low, width))
  measures.merge(around(floor, square(low, low, width).reversed()))
  expect measures.figures(floor) == Immersed { area: 0.0, centroid: none, girth: 8.0 * width }
  measures.merge(around(floor, square(3.0, 5.0, 1.0)))
  expect measures.figures(floor).centroid == at(3.5, 5.5)
}

test "no coordinate of a centroid is -0" {
  facing = plane(0, 0, each(1, -1), 0)
  centroid = around(facing, square(-1.0, -1.0, 2.0)).figures(facing).centroid
  expect centroid is some(found) and [found.x, found.y, found.z].all(part => part.bits() == 0)
}

test "a long border has an outline's area, and the same figures however it's divided" (seed: u64) {
  var rng = random.new(seed)
  size = [3, run_size, run_size + 1, 3 * run_size][rng.below(4)]
  points = List.filled_by(size, _ => at(2e9 * rng.float().powi(20), 1e9 + rng.float()))
  whole = around(floor, points).figures(floor)
  expect whole.area == Area.inside(floor.normal, points).value()

  (middle, view) = (rng.below(size), floor.normal.view())
  var parts = Measures.along(view, points[middle..] + points[..1])
  parts.merge(Measures.along(view, points[..middle + 1]))
  expect parts.figures(floor) == whole
}
