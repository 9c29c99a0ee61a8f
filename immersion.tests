import ./measures { Immersed }
import ./shapes { plane, point }

const station = plane(1, 0, 0, 0)

fn ring_of(corners: [(Int, Int)]) -> List<Crossing> {
  corners.map(((y, z)) => Crossing { upper: point(0, y, z), lower: point(-1, y, z) })
}

fn under(waters: [Plane], ring: [Crossing]) -> List<Immersed> {
  var totals = waters.map(_ => Measures.zero())
  immerse(station, ring, waters, edit totals)
  totals.map(total => total.figures(station))
}

fn figures(area: F64, y: F64, z: F64, girth: F64) -> Immersed {
  Immersed { area, centroid: Position { x: 0.0, y, z }, girth }
}

test "an arch has the same figures at each draft, wherever its ring begins" {
  var arch = ring_of([(0, 0), (2, 0), (2, 4), (6, 4), (6, 0), (8, 0), (8, 8), (0, 8)])
  arch.rotate_left(each(0..8))
  expect under([0, 1, 4, 8, 9].map(z => plane(0, 0, 1, z)), arch) == [
    Immersed { area: 0.0, centroid: none, girth: 0.0 },
    figures(4.0, 4.0, 0.5, 8.0),
    figures(16.0, 4.0, 2.0, 20.0),
    figures(48.0, 4.0, 14.0 / 3.0, 32.0),
    figures(48.0, 4.0, 14.0 / 3.0, 40.0),
  ]
}

test "a long ring can leave the water at any place in a block" {
  tall = 3 * block_size
  var ring = ring_of(
    List.filled_by(tall + 1, z => (10, 5 * z)) + List.filled_by(tall + 1, z => (0, 5 * (tall - z)))
  )

  ring.rotate_left(each(0, 1, block_size, tall))
  for number, found in under(List.filled_by(2 * tall, n => plane(0, 0, 2, 5 * (n + 1))), ring) {
    draft = 2.5 * F64(number + 1)
    expect found == figures(10.0 * draft, 5.0, draft / 2.0, 10.0 + 2.0 * draft)
  }
}
