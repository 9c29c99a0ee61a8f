// Slices closed meshes that are pinched: more than two triangles share an edge in the plane.

import random
import ./geometry { Point, Triangle }
import ./shapes { Sliced, plane, point, shuffled, slice }

// Reads triangles such as "000 011 010, 021 011 121", which have a digit for each coordinate.
fn mesh_of(text: Str) -> List<Triangle> {
  text.split(',').map(triangle => {
    corners = triangle.words().map(word => point(word[0] - '0', word[1] - '0', word[2] - '0'))
    Triangle { a: corners[0], b: corners[1], c: corners[2] }
  })
}

// Slices at z = 1, in the order given and then in many others.
fn in_many_orders(mesh: [Triangle]) -> List<Sliced> {
  var rng = random.new(1)
  planes = [plane(0, 0, 1, 1)]
  [slice(mesh, planes)] + List.filled_by(300, _ => slice(shuffled(mesh, edit rng), planes))
}

const spiked = """
  000 011 010, 021 011 121, 022 122 011, 110 100 000, 121 111 122, 122 222 121, 100 211 111,
  000 100 111, 121 010 020, 011 111 112, 111 121 222, 110 111 211, 011 021 010, 012 011 122,
  111 222 122, 012 022 011, 111 000 010, 110 211 100, 020 010 021, 011 010 121, 110 000 111,
  021 121 020, 010 011 111, 122 111 011, 111 122 112, 011 000 111, 012 122 022, 011 112 122
  """

test "a pinched edge beside an outline doesn't give it a spike" {
  for sliced in in_many_orders(mesh_of(spiked)) {
    expect sliced.drawn() == ["0,1,1 1,2,1 0,2,1"] and sliced.areas() == [0.5]
  }
}

const tied = """
  111 011 000, 000 100 111, 122 022 012, 211 201 100, 211 111 100, 111 211 212, 011 021 122,
  011 111 121, 121 111 010, 222 211 111, 212 201 101, 110 111 211, 011 012 022, 022 021 011,
  100 101 211, 000 010 111, 101 201 202, 101 201 211, 010 011 121, 111 110 000, 110 100 000,
  111 212 222, 101 202 212, 011 010 000, 222 212 211, 122 012 011, 201 101 100, 212 202 201,
  021 022 122, 100 110 211
  """

test "a pinched edge between two outlines doesn't tie them together" {
  for sliced in in_many_orders(mesh_of(tied)) {
    expect sliced.drawn() == ["0,1,1 1,1,1 1,2,1", "1,0,1 2,0,1 2,1,1"]
    expect sliced.outlines.map(outline => outline.area) == [0.5, 0.5]
    expect sliced.areas() == [1.0] and sliced.sections[0].outline_count == 2
  }
}

const slit = """
  101 201 212, 212 211 101, 101 102 112, 122 022 011, 212 112 102, 011 021 122, 111 100 000,
  211 201 101, 211 200 100, 100 200 201, 021 022 122, 100 111 211, 211 101 100, 000 100 101,
  211 201 200, 201 211 212, 212 102 101, 101 112 212, 022 021 011, 211 111 101, 000 101 111,
  100 201 211
  """

test "a pinched edge inside an outline doesn't slit it" {
  for sliced in in_many_orders(mesh_of(slit)) {
    expect sliced.drawn() == ["1,0,1 2,0,1 2,1,1 1,1,1"]
      or sliced.drawn() == ["1,0,1 2,0,1 2,1,1", "1,0,1 2,1,1 1,1,1"]
    expect sliced.areas() == [1.0]
  }
}
