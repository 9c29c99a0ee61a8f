const waterline = Plane { normal: Normal { x: 0, y: 0, z: 1 }, offset: 0 }

// Seen from above, this runs counterclockwise through (0, 0), (4, 0) and (0, 4).
fn with_heights(a: i32, b: i32, c: i32) -> Triangle {
  Triangle {
    a: Point { x: 0, y: 0, z: a },
    b: Point { x: 4, y: 0, z: b },
    c: Point { x: 0, y: 4, z: c },
  }
}

// Describes the segments that have some length.
fn drawn(triangle: Triangle) -> Text {
  var lines = List<Text>()
  for found in segments(triangle, waterline) {
    segment = found else continue
    from = waterline.position_of(segment.from)
    to = waterline.position_of(segment.to)
    if from != to { lines.push("{from.x},{from.y} to {to.x},{to.y}") }
  }

  lines.join("; ")
}

fn drawn_at(a: i32, b: i32, c: i32) -> Text { drawn(with_heights(a, b, c)) }

test drawn_at {
  1, 1, 1    => ""
  -1, -1, -1 => ""
  1, -1, -3  => "2,0 to 0,1"
  -1, 1, 3   => "0,1 to 2,0"
  0, 1, -1   => "2,2 to 0,0"
  0, -1, 1   => "0,0 to 2,2"
  0, 1, 1    => ""
  0, -1, -1  => ""
  0, 0, 1    => "0,0 to 4,0"
  0, 0, -1   => ""
  0, 0, 0    => "0,0 to 4,0; 4,0 to 0,4; 0,4 to 0,0"
}

test "a face in the plane that looks down leaves its border to the sides that rise from it" {
  Triangle { a, b, c } = with_heights(0, 0, 0)
  expect drawn(Triangle { a, b: c, c: b }) == ""
}

test "it doesn't matter which corner is listed first" {
  Triangle { a, b, c } = with_heights(each(-1, 0, 1), each(-1, 0, 1), each(-1, 0, 1))
  [first, second, third] = segments(Triangle { a, b, c }, waterline)
  expect segments(Triangle { a: b, b: c, c: a }, waterline) == [second, third, first]
}

test "a triangle with a repeated corner has no segments" {
  Triangle { a, b, .. } = with_heights(each(0, 1), each(-1, 0), 0)
  expect segments(Triangle { a, b, c: each(a, b) }, waterline).all(found => found is none)
}
