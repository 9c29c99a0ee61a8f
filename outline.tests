import random
import ./geometry { Normal, Point }
import ./plain
import ./shapes { at, point }

const up = Normal { x: 0, y: 0, z: 1 }

// A crossing at a vertex in the plane z = 0. `depth` tells its edges apart.
fn vertex(x: i32, y: i32, depth: i32) -> Crossing {
  Crossing { upper: Point { x, y, z: 0 }, lower: Point { x, y, z: -depth } }
}

test "an outline has the same points wherever its chain begins, with each vertex once" {
  var chain = [vertex(0, 0, 2), vertex(0, 0, 1), vertex(4, 0, 1), vertex(4, 0, 2), vertex(0, 3, 1)]
  chain.rotate_left(each(0..5))
  expect points_of(Plane { normal: up, offset: 0 }, chain)
    == [at(0.0, 0.0), at(4.0, 0.0), at(0.0, 3.0)]
}

test "so does one that passes through its least vertex twice" {
  var chain = [
    vertex(0, 0, 1),
    vertex(4, 1, 1),
    vertex(4, 2, 1),
    vertex(0, 0, 2),
    vertex(4, 3, 1),
    vertex(4, 4, 1),
  ]

  chain.rotate_left(each(0..6))
  expect points_of(Plane { normal: up, offset: 0 }, chain)[1] == at(4.0, 3.0)
}

test "so does any ring, however many of its crossings are at the same place" (seed: u64) {
  var rng = random.new(seed), ring = List<Crossing>()
  for _ in 0..1 + rng.below(12) {
    ring.push_unique(Crossing {
      upper: point(rng.below(2), rng.below(2), rng.below(3) / 2),
      lower: point(rng.below(3) - 1, rng.below(3) - 1, -1 - rng.below(2)),
    })
  }

  plane = Plane { normal: up, offset: 0 }
  expected = plain.points_of(plane, ring)
  for _ in 0..ring.size {
    ring.rotate_left(1)
    expect points_of(plane, ring) == expected
  }
}
