import random
import ./plain
import ./geometry { Point }
import ./shapes { point }

const up = Normal { x: 0, y: 0, z: 1 }

fn at(x: F64, y: F64, z: F64 = 0.0) -> Position { Position { x, y, z } }

// A crossing at a vertex in the plane z = 0. `depth` tells its edges apart.
fn vertex(x: i32, y: i32, depth: i32) -> Crossing {
  Crossing { upper: Point { x, y, z: 0 }, lower: Point { x, y, z: -depth } }
}

test "an outline has the same points wherever its chain begins, with each vertex once" {
  var chain = [vertex(0, 0, 2), vertex(0, 0, 1), vertex(4, 0, 1), vertex(4, 0, 2), vertex(0, 3, 1)]
  chain.rotate_left(each(0..5))
  expect points_of(Plane { normal: up, offset: 0 }, chain)
    == [at(0.0, 0.0), at(4.0, 0.0), at(0.0, 3.0)]
}

test "so does one that passes through its least vertex twice" {
  var chain = [
    vertex(0, 0, 1),
    vertex(4, 1, 1),
    vertex(4, 2, 1),
    vertex(0, 0, 2),
    vertex(4, 3, 1),
    vertex(4, 4, 1),
  ]

  chain.rotate_left(each(0..6))
  expect points_of(Plane { normal: up, offset: 0 }, chain)[1] == at(4.0, 3.0)
}

test "so does any ring, however many of its crossings are at the same place" (seed: u64) {
  var rng = random.new(seed), ring = List<Crossing>()
  for _ in 0..1 + rng.below(12) {
    ring.push_unique(Crossing {
      upper: point(rng.below(2), rng.below(2), rng.below(3) / 2),
      lower: point(rng.below(3) - 1, rng.below(3) - 1, -1 - rng.below(2)),
    })
  }

  plane = Plane { normal: up, offset: 0 }
  expected = plain.points_of(plane, ring)
  for _ in 0..ring.size {
    ring.rotate_left(1)
    expect points_of(plane, ring) == expected
  }
}

test "an area's sign is as seen from the side that the normal points to" {
  corners = [at(0.0, 0.0), at(4.0, 0.0), at(0.0, 3.0)]
  expect Area.inside(up, corners).value() == 6.0
  expect Area.inside(up, corners.reversed()).value() == -6.0
  expect Area.inside(Normal { x: 0, y: 0, z: -7 }, corners).value() == -6.0
  expect Area.inside(Normal { x: 1, y: 0, z: 0 }, corners.map(p => at(0.0, p.x, p.y))).value()
    == 6.0
  expect Area.inside(Normal { x: 0, y: 1, z: 0 }, corners.map(p => at(p.y, 0.0, p.x))).value()
    == 6.0
}

test "a sloping area is measured in its own plane" {
  // This is 2 wide and 5 long.
  corners = [at(0.0, 0.0, 3.0), at(0.0, 4.0, 0.0), at(-2.0, 4.0, 0.0), at(-2.0, 0.0, 3.0)]
  expect Area.inside(Normal { x: 0, y: 3, z: 4 }, corners).value() == 10.0
}

test "a small area is exact far from the origin" {
  far = 2_147_483_000.25
  expect Area.inside(up, [at(far, far), at(far + 0.5, far), at(far, far + 0.5)]).value() == 0.125
}

test "a point or a line is a graze, and a figure eight isn't" {
  expect are_in_line(up, [at(1.0, 1.0)]) and are_in_line(up, [at(1.0, 1.0), at(2.0, 3.0)])
  expect are_in_line(up, [at(0.0, 0.0), at(2.0, 4.0), at(1.0, 2.0)])
  expect not are_in_line(up, [at(0.0, 0.0), at(2.0, 2.0), at(2.0, 0.0), at(0.0, 2.0)])
}

test "a long outline has the plain area" (seed: u64) {
  var rng = random.new(seed)
  size = [31, 32, run_size, run_size + 1, 2 * run_size + 100][rng.below(5)]
  points = List.filled_by(size, _ => at(2e9 * rng.float().powi(20), 1e9 + rng.float()))
  expect Area.inside(up, points).value() == plain.area(up, [points])
}
