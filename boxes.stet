// Measures the boxes around a block of triangles, in rows of 16 that each fit in a vector.

pub const lanes = 16
pub const block_size = lanes * lanes

pub type Row = [F32; lanes]

// A box has six sides: the least x, y and z, and then the least -x, -y and -z.
pub type Side = Int where 0 <= it < 6

// Each list has all the boxes' first sides, then their second, and so on. Past the block's last
// triangle or row, they hold boxes that mean nothing.
pub type Boxes {
  pub readonly count: Int where 0 <= it <= block_size = 0,
  pub readonly of_triangles: [F32; 6 * block_size] = [0.0; 6 * block_size],
  pub readonly of_rows: [F32; 6 * lanes] = [0.0; 6 * lanes],
}

pub fn Boxes.new() -> Boxes { Boxes {} }

// Measures up to a block of triangles, of nine coordinates each.
pub inline fn Boxes.measure(edit self, coordinates: [i32]) {
  @count = coordinates.size / 9
  whole_rows = @count / lanes
  for row in 0..whole_rows { @measure_row(row, coordinates.chunk(row, 9 * lanes)) }

  // A short row is filled up with its first triangle, which leaves the row's box as it is.
  if @count % lanes != 0 {
    rest = coordinates[9 * lanes * whole_rows..]
    var padded = [i32(0); 9 * lanes]
    for k in 0..lanes { padded.chunk(k, 9).copy_from(rest[..9]) }
    padded[..rest.size].copy_from(rest)
    @measure_row(whole_rows, padded)
  }

  for side in 0..6 {
    var least = [[F32(0); lanes]; lanes]
    for row in 0..lanes {
      for k in 0..lanes {
        least[row][k] = @of_triangles[side * block_size + row * lanes + k]
      }
    }

    for row in 0..8 {
      least[row] = lesser_of_pairs(least[2 * row], least[2 * row + 1])
    }

    for row in 0..4 {
      least[row] = lesser_of_pairs(least[2 * row], least[2 * row + 1])
    }

    for row in 0..2 {
      least[row] = lesser_of_pairs(least[2 * row], least[2 * row + 1])
    }

    least[0] = lesser_of_pairs(least[0], least[1])
    for k in 0..lanes { @of_rows[side * lanes + k] = least[0][k] }
  }
}

inline fn Boxes.measure_row(edit self, row: Size, coordinates: [i32]) {
  require row < lanes, coordinates.size == 9 * lanes

  var loaded = [[F32(0); lanes]; 9]
  for part in 0..9 {
    for k in 0..lanes { loaded[part][k] = F32(coordinates[part * lanes + k]) }
  }

  // Every third number is along one axis, and every third of those is of one corner.
  var along = [[F32(0); lanes]; 9]
  for axis in 0..3 {
    for part in 0..3 {
      along[3 * axis + part] =
        every_third(loaded[3 * part], loaded[3 * part + 1], loaded[3 * part + 2], axis)
    }
  }

  for axis in 0..3 {
    a = every_third(along[3 * axis], along[3 * axis + 1], along[3 * axis + 2], 0)
    b = every_third(along[3 * axis], along[3 * axis + 1], along[3 * axis + 2], 1)
    c = every_third(along[3 * axis], along[3 * axis + 1], along[3 * axis + 2], 2)
    (low_at, high_at) = (axis * block_size + row * lanes, (axis + 3) * block_size + row * lanes)
    for k in 0..lanes { @of_triangles[low_at + k] = lesser(a[k], lesser(b[k], c[k])) }
    for k in 0..lanes {
      @of_triangles[high_at + k] = -greater(a[k], greater(b[k], c[k]))
    }
  }
}

inline fn every_third(a: Row, b: Row, c: Row, first: Size) -> Row {
  var picked = a
  for k in 0..lanes {
    at = first + 3 * k
    lane = at % lanes
    picked[k] = if at < lanes { a[lane] } else if at < 2 * lanes { b[lane] } else { c[lane] }
  }

  picked
}

// Joins two rows end to end, and returns the lesser of each two neighbors.
inline fn lesser_of_pairs(a: Row, b: Row) -> Row {
  var even = [F32(0); lanes], odd = [F32(0); lanes]
  for k in 0..lanes {
    lane = 2 * k % lanes
    even[k] = if 2 * k < lanes { a[lane] } else { b[lane] }
    odd[k] = if 2 * k < lanes { a[lane + 1] } else { b[lane + 1] }
  }

  for k in 0..lanes { even[k] = lesser(even[k], odd[k]) }
  even
}

// Unlike min and max, these needn't look for a NaN, so each is one instruction.
pub inline fn lesser(a: F32, b: F32) -> F32 {
  if a < b { a } else { b }
}

inline fn greater(a: F32, b: F32) -> F32 {
  if a > b { a } else { b }
}
