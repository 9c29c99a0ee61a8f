import ./shapes { at }

const up = Normal { x: 0, y: 0, z: 1 }

test "a point or a line is a graze, and a figure eight isn't" {
  expect are_in_line(up, [at(1.0, 1.0)]) and are_in_line(up, [at(1.0, 1.0), at(2.0, 3.0)])
  expect are_in_line(up, [at(0.0, 0.0), at(2.0, 4.0), at(1.0, 2.0)])
  expect not are_in_line(up, [at(0.0, 0.0), at(2.0, 2.0), at(2.0, 0.0), at(0.0, 2.0)])
}
