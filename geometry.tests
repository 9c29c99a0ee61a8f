import random
import ./plain
import ./shapes { point, signed }

const low: i32 = -2_147_483_648
const high: i32 = 2_147_483_647

test "a height is exact at the ends of the grid" {
  plane = Plane { normal: Normal { x: low, y: low, z: low }, offset: Int.min_value() }
  expect plane.height_of(Point { x: low, y: low, z: low }) == i128(5) << 62
}

test "a crossing can be between the grid's points" {
  plane = Plane { normal: Normal { x: 0, y: 0, z: 2 }, offset: 1 }
  crossing = Crossing { upper: Point { x: 1, y: -3, z: 2 }, lower: Point { x: 0, y: 0, z: 0 } }
  expect plane.position_of(crossing) == Position { x: 0.25, y: -0.75, z: 0.5 }
}

test "a crossing is exactly on its station, however long the edge is" (x: i32, scale: u16) {
  if x == low { return }  // The edge's lower end is on that plane, so it has no crossing there.
  length = Int(scale) + 1
  plane = Plane { normal: Normal { x: i32(length), y: 0, z: 0 }, offset: length * x }
  upper = Point { x: high, y: high, z: 7 }
  lower = Point { x: low, y: low, z: 7 }
  expect plane.position_of(Crossing { upper, lower }) == Position { x: F64(x), y: F64(x), z: 7.0 }
}

test "an edge that lies in the plane has a crossing at each end" {
  plane = Plane { normal: Normal { x: 1, y: 1, z: 0 }, offset: 3 }
  a = Point { x: 1, y: 2, z: 0 }
  b = Point { x: 3, y: 0, z: 5 }
  expect plane.position_of(Crossing { upper: a, lower: b }) == Position { x: 1.0, y: 2.0, z: 0.0 }
  expect plane.position_of(Crossing { upper: b, lower: a }) == Position { x: 3.0, y: 0.0, z: 5.0 }
}

fn bits(position: Position) -> [u64; 3] {
  [position.x.bits(), position.y.bits(), position.z.bits()]
}

test "a crossing's position has the plain one's bits, for numbers of every size" (seed: u64) {
  var rng = random.new(seed)
  for _ in 0..100 {
    (normal_bits, edge_bits) = (rng.below(32), rng.below(32))
    normal = Normal {
      x: i32(signed(normal_bits, edit rng)),
      y: i32(signed(normal_bits, edit rng)),
      z: i32(signed(normal_bits, edit rng)),
    }

    [lower, upper] = List
        .filled_by(
          2,
          _ => point(
            signed(edge_bits, edit rng),
            signed(edge_bits, edit rng),
            signed(edge_bits, edit rng),
          ),
        )
        .sorted_by(end => normal.level_of(end))
      else panic("there are two")
    (bottom, top) = (normal.level_of(lower), normal.level_of(upper))
    for level in [bottom + 1, bottom + (top - bottom) * rng.below(1000) / 1000, top - 1, top] {
      if not (bottom < level <= top) { continue }
      plane = Plane { normal, offset: Int.of(level) else continue }
      crossing = Crossing { upper, lower }
      expect bits(plane.position_of(crossing)) == bits(plain.position_of(plane, crossing))
    }
  }
}
