// Makes a whole hull's triangles from those of the half where y is 0 or more. Each triangle is nine
// coordinates.

import ./boxes { lanes }

// Returns the place of the first triangle that has a corner with y below 0.
pub fn find_negative_y(coordinates: [i32]) -> Size? {
  // Nearly every push has none, so vectors rule most corners out first.
  runs = coordinates.size / (3 * lanes)
  first = if runs == 0 or has_negative_y(coordinates[..3 * lanes * runs]) {
    0
  } else {
    lanes * runs
  }

  for corner in first..coordinates.size / 3 {
    if coordinates[3 * corner + 1] < 0 { return corner / 3 }
  }

  none
}

// Takes runs of 16 corners. Each run fills three vectors, and has its y's in the same lanes.
simd fn has_negative_y(coordinates: [i32]) -> Bool {
  var least = [i32(0); 3 * lanes]
  for at in 0..coordinates.size / (3 * lanes) {
    run = coordinates.chunk(at, 3 * lanes)
    for k in 0..3 * lanes { least[k] = min(least[k], run[k]) }
  }

  for corner in 0..lanes {
    if least[3 * corner + 1] < 0 { return true }
  }

  false
}

// Replaces a list's contents with each triangle that's kept, followed by its image in y = 0.
pub fn add_images(half: [i32], is_kept: [Bool], edit whole: List<i32>) {
  whole.clear()
  var done: Size = 0
  while is_kept[done..].find(true) is some(skipped) {
    own = half.chunk(done + skipped, 9)
    whole.extend(own)

    // Two corners change places, so that the image also runs counterclockwise from outside.
    whole.extend([own[0], -own[1], own[2], own[6], -own[7], own[8], own[3], -own[4], own[5]])
    done += skipped + 1
  }
}
