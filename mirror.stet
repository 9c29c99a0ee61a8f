// Makes a whole hull's triangles from those of the half where y is 0 or more. Each triangle is nine
// coordinates.

import ./boxes { lanes }
import ./geometry { Triangle }
import ./rules { image_of, is_in_half, is_wall, triangles_in }

// Returns the place of the first triangle that has a corner with y below 0.
pub fn find_negative_y(coordinates: [i32]) -> Size? {
  spec mesh = triangles_in(coordinates)

  proved require coordinates.size % 9 == 0
  claim result == mesh.find_where(triangle => not is_in_half(triangle))

  // Nearly every push has none, so vectors rule most corners out first.
  runs = coordinates.size / (3 * lanes)
  first = if runs == 0 or has_negative_y(coordinates[..3 * lanes * runs]) {
    0
  } else {
    lanes * runs
  }

  for corner in first..coordinates.size / 3 {
    if coordinates[3 * corner + 1] < 0 {
      prove not is_in_half(mesh[corner / 3]) and every at in 0..corner / 3 { is_in_half(mesh[at]) }
      return corner / 3
    }
  }

  none
}

// Takes runs of 16 corners. Each run fills three vectors, and has its y's in the same lanes.
simd fn has_negative_y(coordinates: [i32]) -> Bool {
  proved require coordinates.size % (3 * lanes) == 0
  claim result or every corner in 0..coordinates.size / 3 { coordinates[3 * corner + 1] >= 0 }

  var least = [i32(0); 3 * lanes]
  for at in 0..coordinates.size / (3 * lanes) {
    invariant every earlier in 0..3 * lanes * at {
      least[earlier % (3 * lanes)] <= coordinates[earlier]
    }

    run = coordinates.chunk(at, 3 * lanes)
    for k in 0..3 * lanes { least[k] = min(least[k], run[k]) }
  }

  for corner in 0..lanes {
    if least[3 * corner + 1] < 0 { return true }
  }

  false
}

// Replaces a list's contents with each triangle that's kept, followed by its image in y = 0. One
// that lies in y = 0 is inside the whole hull, so it's left out.
pub fn add_images(half: [i32], is_kept: [Bool], edit whole: List<i32>) {
  spec mesh = triangles_in(half)

  proved require half.size == 9 * is_kept.size and mesh.all(is_in_half)
  claim whole.size % 9 == 0 and triangles_in(whole) == kept_pairs(mesh, is_kept, mesh.size)

  whole.clear()
  var done: Size = 0
  while is_kept[done..].find(true) is some(skipped) {
    invariant done <= mesh.size and whole.size % 9 == 0
    invariant triangles_in(whole) == kept_pairs(mesh, is_kept, done)

    proof nothing_is_kept(mesh, is_kept, done, done + skipped)
    spec before = whole
    own = half.chunk(done + skipped, 9)
    if own[1] != 0 or own[4] != 0 or own[7] != 0 {
      whole.extend(own)

      // Two corners change places, so that the image also runs counterclockwise from outside.
      whole.extend([own[0], -own[1], own[2], own[6], -own[7], own[8], own[3], -own[4], own[5]])
      prove triangles_in(whole)
        == triangles_in(before) + [mesh[done + skipped], image_of(mesh[done + skipped])]
    }

    done += skipped + 1
  }

  proof nothing_is_kept(mesh, is_kept, done, mesh.size)
}

// Those that are kept among this many of a half's triangles, each with its image, but for any
// walls.
pub spec fn kept_pairs(half: [Triangle], is_kept: [Bool], count: Int) -> [Triangle] {
  require count <= half.size, count <= is_kept.size

  if count <= 0 { return [] }
  last = half[count - 1]
  kept_pairs(half, is_kept, count - 1)
    + if is_kept[count - 1] and not is_wall(last) { [last, image_of(last)] } else { [] }
}

proof fn nothing_is_kept(half: [Triangle], is_kept: [Bool], from: Int, to: Int) {
  require 0 <= from <= to <= half.size, to <= is_kept.size, every at in from..to { not is_kept[at] }
  claim kept_pairs(half, is_kept, to) == kept_pairs(half, is_kept, from)

  if from < to { nothing_is_kept(half, is_kept, from, to - 1) }
}
