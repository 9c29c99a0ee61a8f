import random
import ./geometry { Triangle }
import ./shapes { pick, plane, point, signed }

fn kept(mesh: [Triangle], normal: Normal, offsets: [Int]) -> List<Int> {
  var coordinates = List<i32>(), found = List<Candidate>()
  geometry.flatten(mesh, edit coordinates)
  expect sift([Sieve.new(normal, offsets)], coordinates, mesh.size, edit found) == mesh.size
  found.map(candidate => candidate.triangle)
}

test "no triangle that touches a plane is dropped, however its levels round" (seed: u64) {
  var rng = random.new(seed)
  parts = List.filled_by(3, _ => signed(pick([0, 25, 31], edit rng), edit rng))
  normal = plane(parts[0], parts[1], parts[2], 0).normal

  // A triangle that's only a point has nothing but the margin to keep it.
  (spread, size) = (pick([2, 25, 30], edit rng), pick([0, 0, 1, 1000], edit rng))
  mesh = List.filled_by(1 + rng.below(300), _ => {
    (x, y, z) = (signed(spread, edit rng), signed(spread, edit rng), signed(spread, edit rng))
    Triangle { a: point(x + size, y, z), b: point(x, y - size, z), c: point(x, y, z + size) }
  })

  touched = List.filled_by(pick([1, 2, 100], edit rng), _ => rng.below(mesh.size))
  offsets =
    touched.map(at => Int(normal.level_of(pick([mesh[at].a, mesh[at].b, mesh[at].c], edit rng))))
  found =
    kept(mesh, normal, (offsets + [Int.min_value(), Int.max_value()][..rng.below(3)]).sorted())
  expect touched.all(at => found.has(at))
  expect found.is_sorted() and Set.of(found).size == found.size and found.all(at => at < mesh.size)
}

test "triangles that are well clear of the planes are dropped" {
  mesh = List.filled_by(600, n => {
    Triangle { a: point(10 * n, 0, 0), b: point(10 * n + 10, 5, 0), c: point(10 * n, 0, 5) }
  })

  along = Normal { x: 1, y: 0, z: 0 }
  expect kept(mesh, along, [2565]) == [256]
  expect kept(mesh, along, [15, 2560, 5995]) == [1, 255, 256, 599]
  expect kept(mesh, along, [15, 15, 15]) == [1]

  // A distant plane crowds the others into one cell, but whole rows are still dropped.
  expect kept(mesh, along, [15, 25, 2565, 1 << 50]).all(at => at < 16 or 256 <= at < 272)
}

test "sifting stops after the block that gives enough candidates" {
  var found = List<Candidate>()
  sieves = [Sieve.new(Normal { x: 1, y: 0, z: 0 }, [0])]
  expect sift(sieves, List.filled(9 * 1000, i32(0)), 300, edit found) == 512 and found.size == 512
}
