import random
import ./plain
import ./shapes { at }

const up = Normal { x: 0, y: 0, z: 1 }

test "an area's sign is as seen from the side that the normal points to" {
  corners = [at(0.0, 0.0), at(4.0, 0.0), at(0.0, 3.0)]
  expect Area.inside(up, corners).value() == 6.0
  expect Area.inside(up, corners.reversed()).value() == -6.0
  expect Area.inside(Normal { x: 0, y: 0, z: -7 }, corners).value() == -6.0
  expect Area.inside(Normal { x: 1, y: 0, z: 0 }, corners.map(p => at(0.0, p.x, p.y))).value()
    == 6.0
  expect Area.inside(Normal { x: 0, y: 1, z: 0 }, corners.map(p => at(p.y, 0.0, p.x))).value()
    == 6.0
}

test "a sloping area is measured in its own plane" {
  // This is 2 wide and 5 long.
  corners = [at(0.0, 0.0, 3.0), at(0.0, 4.0, 0.0), at(-2.0, 4.0, 0.0), at(-2.0, 0.0, 3.0)]
  expect Area.inside(Normal { x: 0, y: 3, z: 4 }, corners).value() == 10.0
}

test "a small area is exact far from the origin" {
  far = 2_147_483_000.25
  expect Area.inside(up, [at(far, far), at(far + 0.5, far), at(far, far + 0.5)]).value() == 0.125
}

test "a long outline has the plain area" (seed: u64) {
  var rng = random.new(seed)
  size = [31, 32, run_size, run_size + 1, 2 * run_size + 100][rng.below(5)]
  points = List.filled_by(size, _ => at(2e9 * rng.float().powi(20), 1e9 + rng.float()))
  expect Area.inside(up, points).value() == plain.area(up, [points])
}
