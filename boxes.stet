// Measures the boxes around a block of triangles, in rows of 16 that each fit in a vector.

part proofs/boxes

import ./geometry { Point, Triangle }
import ./rules { image_of, is_in_half, triangles_in }

pub const lanes = 16
pub const block_size = lanes * lanes

pub type Row = [F32; lanes]

// A box has six sides: the least x, y and z, and then the least -x, -y and -z.
pub type Side = Int where 0 <= it < 6

// Each list has all the boxes' first sides, then their second, and so on. Past the block's last
// triangle or row, they hold boxes that mean nothing.
pub type Boxes {
  pub readonly count: Int where 0 <= it <= block_size = 0,
  pub readonly of_triangles: [F32; 6 * block_size] = [0.0; 6 * block_size],
  pub readonly of_rows: [F32; 6 * lanes] = [0.0; 6 * lanes],
}
  claim are_on_grid(@of_triangles) and are_on_grid(@of_rows)

// This rules out a NaN, and an overflow in a level.
pub spec fn are_on_grid(sides: [F32]) -> Bool {
  every side in sides { -3e9 <= side <= 3e9 }
}

// Whether a point is in one of a list's boxes, once it's rounded.
pub spec fn holds(sides: [F32], at: Int, point: Point) -> Bool {
  0 <= at < sides.size / 6 and every axis in 0..3 {
    sides[axis * (sides.size / 6) + at] <= F32(point.along(axis))
      and sides[(axis + 3) * (sides.size / 6) + at] <= -F32(point.along(axis))
  }
}

pub spec fn encloses(sides: [F32], at: Int, triangle: Triangle) -> Bool {
  holds(sides, at, triangle.a) and holds(sides, at, triangle.b) and holds(sides, at, triangle.c)
}

// Whether each triangle is in its own box, and in its row's.
pub spec fn Boxes.are_around(self, mesh: [Triangle]) -> Bool {
  @count == mesh.size and every at, triangle in mesh {
    encloses(@of_triangles, at, triangle) and encloses(@of_rows, at / lanes, triangle)
  }
}

pub fn Boxes.new() -> Boxes { Boxes {} }

// Measures up to a block of triangles, of nine coordinates each.
pub inline fn Boxes.measure(edit self, coordinates: [i32]) {
  proved require coordinates.size % 9 == 0
  claim @are_around(triangles_in(coordinates))

  @measure_triangles(coordinates)
  @measure_rows()
}

// Makes them the boxes around the triangles' images in y = 0, whose least y is the least -y.
pub inline fn Boxes.mirror(edit self, half: ProofOnly<List<Triangle>>) {
  proved require @are_around(half) and half.all(is_in_half)
  claim @are_around(half.map(image_of))

  swap_y_sides(edit @of_triangles, block_size)
  swap_y_sides(edit @of_rows, lanes)
}

inline fn swap_y_sides(edit sides: [F32], count: Size) {
  proved require sides.size == 6 * count and are_on_grid(sides)
  claim are_on_grid(sides)
  claim every at in 0..count {
    every point: Point {
      if point.y >= 0 and holds(old sides, at, point) { holds(sides, at, rules.mirrored(point)) }
    }
  }

  for done in 0..count {
    invariant every at, side in sides {
      if count <= at < count + done {
        identical(side, widened((old sides)[at + 3 * count]))
      } else if 4 * count <= at < 4 * count + done {
        identical(side, widened((old sides)[at - 3 * count]))
      } else {
        identical(side, (old sides)[at])
      }
    }

    low = sides[count + done]
    sides[count + done] = widened(sides[4 * count + done])
    sides[4 * count + done] = widened(low)
  }

  prove every at in 0..count {
    every point: Point {
      if point.y >= 0 and holds(old sides, at, point) { holds(sides, at, rules.mirrored(point)) }
    }
  } by {
    swapped_box_holds_image(old sides, sides, count, at, point)
  }
}

// Moves a side out by more than a rounding. The prover doesn't know that y and -y round alike, and
// with this it needn't.
inline fn widened(side: F32) -> F32 { greater(side - side.abs() * 1e-6, -3e9) }

inline fn Boxes.measure_triangles(edit self, coordinates: [i32]) {
  spec mesh = triangles_in(coordinates)

  proved require coordinates.size % 9 == 0
  claim @count == mesh.size
  claim every at, triangle in mesh { encloses(@of_triangles, at, triangle) }

  @count = coordinates.size / 9
  whole_rows = @count / lanes
  for row in 0..whole_rows {
    invariant every at in 0..row * lanes { encloses(@of_triangles, at, mesh[at]) }

    @measure_row(row, coordinates.chunk(row, 9 * lanes))
  }

  // A short row is filled up with its first triangle, which leaves the row's box as it is.
  if @count % lanes != 0 {
    rest = coordinates[9 * lanes * whole_rows..]
    var padded = [i32(0); 9 * lanes]
    for k in 0..lanes { padded.chunk(k, 9).copy_from(rest[..9]) }
    padded[..rest.size].copy_from(rest)
    prove every at in whole_rows * lanes..@count {
      mesh[at] == triangles_in(padded)[at - whole_rows * lanes]
    }

    @measure_row(whole_rows, padded)
  }
}

inline fn Boxes.measure_rows(edit self) {
  claim every at, side in @of_triangles { @of_rows[at / lanes] <= side }

  for side in 0..6 {
    least = least_of_rows(@of_triangles.chunk(side, block_size))
    for k in 0..lanes { @of_rows[side * lanes + k] = least[k] }
  }
}

// Returns the least of each 16 numbers.
inline fn least_of_rows(sides: [F32]) -> Row {
  require sides.size == block_size
  proved require are_on_grid(sides)
  claim are_on_grid(result) and every at, side in sides { result[at / lanes] <= side }

  var least = [[F32(0); lanes]; lanes]
  for row in 0..lanes {
    for k in 0..lanes { least[row][k] = sides[row * lanes + k] }
  }

  // Each halving doubles the run of sides that a number stands for.
  prove are_least(least, sides, 1)
  halve(edit least, 8)
  halve(edit least, 4)
  prove are_least(least, sides, 4)
  halve(edit least, 2)
  halve(edit least, 1)
  least[0]
}

// Whether each number in the rows is at most all of its run of sides, which is this long.
spec fn are_least(rows: [Row; lanes], sides: [F32], run: Int) -> Bool {
  require run > 0, sides.size == block_size

  every at, side in sides { rows[at / run / lanes][at / run % lanes] <= side }
}

// Fills this many rows with the lesser of each two neighbors in twice as many.
inline fn halve(edit rows: [Row; lanes], count: Size) {
  require count <= lanes / 2
  proved require every row in rows { are_on_grid(row) }
  claim every row in rows { are_on_grid(row) }
  claim every from in 0..2 * count {
    every k in 0..lanes { rows[from / 2][from % 2 * 8 + k / 2] <= (old rows)[from][k] }
  }

  for at in 0..count { rows[at] = lesser_of_pairs(rows[2 * at], rows[2 * at + 1]) }
}

inline fn Boxes.measure_row(edit self, row: Size, coordinates: [i32]) {
  require row < lanes, coordinates.size == 9 * lanes
  claim every at in row * lanes..(row + 1) * lanes {
    encloses(@of_triangles, at, triangles_in(coordinates)[at - row * lanes])
  }

  claim every at, side in @of_triangles {
    at % block_size / lanes == row or identical(side, (old @of_triangles)[at])
  }

  var loaded = [[F32(0); lanes]; 9]
  for part in 0..9 {
    for k in 0..lanes { loaded[part][k] = F32(coordinates[part * lanes + k]) }
  }

  prove every part in 0..9 {
    every k in 0..lanes {
      identical(loaded[part][k], F32(coordinates[part * lanes + k]))
    }
  }

  // Every third number is along one axis, and every third of those is of one corner.
  var along = [[F32(0); lanes]; 9]
  for axis in 0..3 {
    invariant are_sorted_by_axis(along, coordinates, 3 * axis)

    for part in 0..3 {
      invariant are_sorted_by_axis(along, coordinates, 3 * axis + part)

      along[3 * axis + part] =
        every_third(loaded[3 * part], loaded[3 * part + 1], loaded[3 * part + 2], axis)
    }
  }

  for axis in 0..3 {
    invariant are_on_grid(@of_triangles)
    invariant every done in 0..axis { spans_axis(@of_triangles, row, coordinates, done) }
    invariant every at, side in @of_triangles {
      at % block_size / lanes == row or identical(side, (old @of_triangles)[at])
    }

    a = every_third(along[3 * axis], along[3 * axis + 1], along[3 * axis + 2], 0)
    b = every_third(along[3 * axis], along[3 * axis + 1], along[3 * axis + 2], 1)
    c = every_third(along[3 * axis], along[3 * axis + 1], along[3 * axis + 2], 2)
    prove every k in 0..3 * lanes {
      identical(
        (along[3 * axis] + along[3 * axis + 1] + along[3 * axis + 2])[k],
        F32(coordinates[3 * k + axis]),
      )
    }

    prove every k in 0..lanes {
      identical(a[k], F32(coordinates[9 * k + axis]))
        and identical(b[k], F32(coordinates[9 * k + 3 + axis]))
        and identical(c[k], F32(coordinates[9 * k + 6 + axis]))
    }

    store_sides(edit @of_triangles, axis * block_size + row * lanes, a, b, c)
  }

  prove spans_axis(@of_triangles, row, coordinates, 0),
    spans_axis(@of_triangles, row, coordinates, 1),
    spans_axis(@of_triangles, row, coordinates, 2)
  prove every at in row * lanes..(row + 1) * lanes {
    encloses(@of_triangles, at, triangles_in(coordinates)[at - row * lanes])
  } by {
    axes_enclose(@of_triangles, row, coordinates, at - row * lanes)
  }
}

// Stores a row's two sides along one axis, given its triangles' corners.
inline fn store_sides(edit sides: [F32; 6 * block_size], low_at: Size, a: Row, b: Row, c: Row) {
  require low_at + lanes <= 3 * block_size
  proved require are_on_grid(sides) and are_on_grid(a) and are_on_grid(b) and are_on_grid(c)
  claim are_on_grid(sides)
  claim every k in 0..lanes {
    (low, high) = (sides[low_at + k], sides[low_at + 3 * block_size + k])
    low <= a[k]
      and low <= b[k]
      and low <= c[k]
      and high <= -a[k]
      and high <= -b[k]
      and high <= -c[k]
  }

  claim every at, side in sides {
    0 <= at - low_at < lanes
      or 0 <= at - low_at - 3 * block_size < lanes
      or identical(side, (old sides)[at])
  }

  high_at = low_at + 3 * block_size
  for k in 0..lanes { sides[low_at + k] = lesser(a[k], lesser(b[k], c[k])) }
  for k in 0..lanes { sides[high_at + k] = -greater(a[k], greater(b[k], c[k])) }
}

// Whether this many rows have been filled with all the x's, then the y's, and then the z's.
spec fn are_sorted_by_axis(along: [Row; 9], coordinates: [i32], done: Int) -> Bool {
  require coordinates.size == 9 * lanes, done <= 9

  every row in 0..done {
    every k in 0..lanes {
      identical(along[row][k], F32(coordinates[3 * (row % 3 * lanes + k) + row / 3]))
    }
  }
}

// Whether a row's boxes reach all of their triangles' corners, along one axis.
spec fn spans_axis(sides: [F32; 6 * block_size], row: Int, coordinates: [i32], axis: Int) -> Bool {
  require coordinates.size == 9 * lanes, 0 <= row < lanes, 0 <= axis < 3

  every k in 0..lanes {
    (low, high) =
      (sides[axis * block_size + row * lanes + k], sides[(axis + 3) * block_size + row * lanes + k])
    (a, b, c) = (
      F32(coordinates[9 * k + axis]),
      F32(coordinates[9 * k + 3 + axis]),
      F32(coordinates[9 * k + 6 + axis]),
    )
    low <= a and low <= b and low <= c and high <= -a and high <= -b and high <= -c
  }
}

proof fn axes_enclose(sides: [F32; 6 * block_size], row: Int, coordinates: [i32], k: Int) {
  require coordinates.size == 9 * lanes, 0 <= row < lanes, 0 <= k < lanes
  require spans_axis(sides, row, coordinates, 0),
    spans_axis(sides, row, coordinates, 1),
    spans_axis(sides, row, coordinates, 2)
  claim encloses(sides, row * lanes + k, triangles_in(coordinates)[k])
}

inline fn every_third(a: Row, b: Row, c: Row, first: Size) -> Row {
  proved require first < 3
  claim every k in 0..lanes { identical(result[k], (a + b + c)[first + 3 * k]) }

  var picked = a
  for k in 0..lanes {
    at = first + 3 * k
    lane = at % lanes
    picked[k] = if at < lanes { a[lane] } else if at < 2 * lanes { b[lane] } else { c[lane] }
  }

  picked
}

// Joins two rows end to end, and returns the lesser of each two neighbors.
inline fn lesser_of_pairs(a: Row, b: Row) -> Row {
  proved require are_on_grid(a) and are_on_grid(b)
  claim are_on_grid(result)
  claim every k in 0..lanes { result[k / 2] <= a[k] and result[8 + k / 2] <= b[k] }

  var even = [F32(0); lanes], odd = [F32(0); lanes]
  for k in 0..lanes {
    lane = 2 * k % lanes
    even[k] = if 2 * k < lanes { a[lane] } else { b[lane] }
    odd[k] = if 2 * k < lanes { a[lane + 1] } else { b[lane + 1] }
  }

  for k in 0..lanes { even[k] = lesser(even[k], odd[k]) }
  even
}

// Unlike min and max, these needn't look for a NaN, so each is one instruction.
pub inline fn lesser(a: F32, b: F32) -> F32 {
  if a < b { a } else { b }
}

inline fn greater(a: F32, b: F32) -> F32 {
  if a > b { a } else { b }
}
