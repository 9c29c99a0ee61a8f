import random
import ./geometry { Triangle }
import ./shapes { pick, plane, point, signed }

fn kept(mesh: [Triangle], normal: Normal, offsets: [Int]) -> List<Int> {
  var coordinates = List<i32>(), found = List<Candidate>()
  geometry.flatten(mesh, edit coordinates)
  expect sift([Sieve.new(normal, offsets)], coordinates, mesh.size, edit found) == mesh.size
  found.map(candidate => candidate.triangle)
}

test "no triangle that touches a plane is dropped, however its levels round" (seed: u64) {
  var rng = random.new(seed)
  parts = List.filled_by(3, _ => signed(pick([0, 25, 31], edit rng), edit rng))
  normal = plane(parts[0], parts[1], parts[2], 0).normal

  // A triangle that's only a point has nothing but the margin to keep it.
  (spread, size) = (pick([2, 25, 30], edit rng), pick([0, 0, 1, 1000], edit rng))
  mesh = List.filled_by(1 + rng.below(300), _ => {
    (x, y, z) = (signed(spread, edit rng), signed(spread, edit rng), signed(spread, edit rng))
    Triangle { a: point(x + size, y, z), b: point(x, y - size, z), c: point(x, y, z + size) }
  })

  touched = List.filled_by(pick([1, 2, 100], edit rng), _ => rng.below(mesh.size))
  offsets =
    touched.map(at => Int(normal.level_of(pick([mesh[at].a, mesh[at].b, mesh[at].c], edit rng))))
  found =
    kept(mesh, normal, (offsets + [Int.min_value(), Int.max_value()][..rng.below(3)]).sorted())
  expect touched.all(at => found.has(at))
  expect found.is_sorted() and Set.of(found).size == found.size and found.all(at => at < mesh.size)
}

test "triangles that are well clear of the planes are dropped" {
  mesh = List.filled_by(600, n => {
    Triangle { a: point(10 * n, 0, 0), b: point(10 * n + 10, 5, 0), c: point(10 * n, 0, 5) }
  })

  along = Normal { x: 1, y: 0, z: 0 }
  expect kept(mesh, along, [2565]) == [256]
  expect kept(mesh, along, [15, 2560, 5995]) == [1, 255, 256, 599]
  expect kept(mesh, along, [15, 15, 15]) == [1]

  // A distant plane crowds the others into one cell, but whole rows are still dropped.
  expect kept(mesh, along, [15, 25, 2565, 1 << 50]).all(at => at < 16 or 256 <= at < 272)
}

test "sifting stops after the block that gives enough candidates" {
  var found = List<Candidate>()
  sieves = [Sieve.new(Normal { x: 1, y: 0, z: 0 }, [0])]
  expect sift(sieves, List.filled(9 * 1000, i32(0)), 300, edit found) == 512 and found.size == 512
}

// A coordinate or a normal's part that's just over a power of two, and that loses as much as it can
// by being rounded.
fn rounds_down_most(edit rng: random.Rng) -> Int { (1 << 30) + 128 * rng.below(1 << 13) + 63 }

test "a triangle is kept when all five roundings of its level go the same way" {
  var rng = random.new(5)
  (axis, normal_sign, point_sign) = (each(0..3), each(1, -1), each(1, -1))
  others = [0, 1][..each(0, 2)]  // A single plane has a path of its own.
  for _ in 0..50 {
    // Each small term is just under half a step of the large one, so adding it changes nothing.
    var parts = [rounds_down_most(edit rng), 1 << 18, 1 << 18].map(n => normal_sign * n)
    var at = [rounds_down_most(edit rng), (1 << 18) - 1, (1 << 18) - 1].map(n => point_sign * n)
    parts.rotate_left(axis)
    at.rotate_left(axis)
    (normal, a) = (plane(parts[0], parts[1], parts[2], 0).normal, point(at[0], at[1], at[2]))
    offsets = (others + [Int(normal.level_of(a))]).sorted()
    expect kept(List.filled(9, Triangle { a, b: a, c: a }), normal, offsets).size == 9
  }
}
