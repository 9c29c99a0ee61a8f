const low: i32 = -2_147_483_648
const high: i32 = 2_147_483_647

test "a height is exact at the ends of the grid" {
  plane = Plane { normal: Normal { x: low, y: low, z: low }, offset: Int.min_value() }
  expect plane.height_of(Point { x: low, y: low, z: low }) == i128(5) << 62
}

test "a crossing can be between the grid's points" {
  plane = Plane { normal: Normal { x: 0, y: 0, z: 2 }, offset: 1 }
  crossing = Crossing { upper: Point { x: 1, y: -3, z: 2 }, lower: Point { x: 0, y: 0, z: 0 } }
  expect plane.position_of(crossing) == Position { x: 0.25, y: -0.75, z: 0.5 }
}

test "a crossing is exactly on its station, however long the edge is" (x: i32, scale: u16) {
  if x == low { return }  // The edge's lower end is on that plane, so it has no crossing there.
  length = Int(scale) + 1
  plane = Plane { normal: Normal { x: i32(length), y: 0, z: 0 }, offset: length * x }
  upper = Point { x: high, y: high, z: 7 }
  lower = Point { x: low, y: low, z: 7 }
  expect plane.position_of(Crossing { upper, lower }) == Position { x: F64(x), y: F64(x), z: 7.0 }
}

test "an edge that lies in the plane has a crossing at each end" {
  plane = Plane { normal: Normal { x: 1, y: 1, z: 0 }, offset: 3 }
  a = Point { x: 1, y: 2, z: 0 }
  b = Point { x: 3, y: 0, z: 5 }
  expect plane.position_of(Crossing { upper: a, lower: b }) == Position { x: 1.0, y: 2.0, z: 0.0 }
  expect plane.position_of(Crossing { upper: b, lower: a }) == Position { x: 3.0, y: 0.0, z: 5.0 }
}
