// Makes a whole hull's triangles from those of the half where y is 0 or more. Each triangle is nine
// coordinates.

// Returns the place of the first triangle that has a corner with y below 0.
pub fn find_negative_y(coordinates: [i32]) -> Size? {
  for triangle in 0..coordinates.size / 9 {
    own = coordinates.chunk(triangle, 9)
    if own[1] < 0 or own[4] < 0 or own[7] < 0 { return triangle }
  }

  none
}

// Replaces a list's contents with each triangle of a half, followed by its image in y = 0.
pub fn add_images(half: [i32], edit whole: List<i32>) {
  whole.truncate(2 * half.size)
  whole.grow_to(2 * half.size, 0)
  for at in 0..half.size / 9 {
    own = half.chunk(at, 9)
    edit pair = whole.chunk(at, 18)
    pair[..9].copy_from(own)

    // Two corners change places, so that the image also runs counterclockwise from outside.
    pair[9..].copy_from([own[0], -own[1], own[2], own[6], -own[7], own[8], own[3], -own[4], own[5]])
  }
}
