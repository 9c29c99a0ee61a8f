// A plain model of the immersed figures. It clips each of a border's lines on its own, with exact
// fractions, and shares no arithmetic with the slicer.

import big { Integer }
import random { Rng }
import ./cut { Segment }
import ./geometry { Crossing, Plane, Triangle }
import ./measures { Immersed }
import ./section { Section }
import ./shapes {
  box, flipped, pick, plane, plane_through, point, shown, shuffled, signed, slice, without_dry,
}

// A point, as three numerators over a positive scale.
pub type Place { parts: List<Integer>, scale: Integer }

pub fn place_at(parts: [Int]) -> Place {
  Place { parts: parts.map(part => Integer.from_int(part)), scale: Integer.from_int(1) }
}

fn Place.scaled_height(self, over: Plane) -> Integer {
  var sum = @scale.mul_int(over.offset).neg()
  for k, part in [over.normal.x, over.normal.y, over.normal.z] {
    sum = sum.add(@parts[k].mul_int(part))
  }

  sum
}

// Returns where a plane meets the line between two places, which aren't both on one side of it.
fn meeting(a: Place, b: Place, at: Plane) -> Place {
  (of_b, of_a) = (a.scaled_height(at).abs(), b.scaled_height(at).abs())
  if of_b.is_zero() { return a }
  Place {
    parts: List.filled_by(3, k => a.parts[k].mul(of_a).add(b.parts[k].mul(of_b))),
    scale: a.scale.mul(of_a).add(b.scale.mul(of_b)),
  }
}

fn place_of(edge: Crossing, at: Plane) -> Place {
  Crossing { upper, lower } = edge
  meeting(place_at([upper.x, upper.y, upper.z]), place_at([lower.x, lower.y, lower.z]), at)
}

fn Place.minus(self, other: Place) -> List<F64> {
  List.filled_by(3, k => {
    scaled = @parts[k].mul(other.scale).sub(other.parts[k].mul(@scale))
    scaled.divide_to_float(@scale.mul(other.scale)) else panic("it's on the grid")
  })
}

fn length(v: [F64]) -> F64 { v.sum(part => part * part).sqrt() }

fn is_under(place: Place, at: Plane, water: Plane) -> Bool {
  (a, b) = (at.normal, water.normal)
  (u, v) = ([Int(a.x), Int(a.y), Int(a.z)], [Int(b.x), Int(b.y), Int(b.z)])
  is_parallel = [(0, 1), (1, 2), (2, 0)].all(((i, j)) => u[i] * v[j] == u[j] * v[i])
  place.scaled_height(water).sign() < Int(is_parallel)
}

// There have to be figures just where no loose end is under water.
pub fn expect_figures_unless_open(section: Section, at: Plane, waters: [Plane]) {
  expect section.immersed.map(found => found is none) == waters.map(
    water => section.loose_ends.any(end => is_under(place_of(end.edge, at), at, water))
  )
}

// `reach` is the largest coordinate. The figures may be off by what rounding points of that size
// does.
pub fn expect_figures(
  found: Immersed?,
  border: [(Place, Place)],
  at: Plane,
  water: Plane,
  reach: F64,
) {
  var lines = List<(Place, Place)>(), hub: Place? = none
  for (a, b) in border {
    match (is_under(a, at, water), is_under(b, at, water)) {
      (true, true) => lines.push((a, b))
      (true, false) => lines.push((a, meeting(a, b, water)))
      (false, true) => {
        hub = meeting(a, b, water)
        lines.push((meeting(a, b, water), b))
      }
      (false, false) => {}
    }
  }

  if lines.is_empty() {
    expect found == Immersed { area: 0.0, centroid: none, girth: 0.0 }
    return
  }

  // The lines make a fan of triangles, whose hub is on the surface if they reach that.
  origin = hub else lines[0].0
  normal = [F64(at.normal.x), F64(at.normal.y), F64(at.normal.z)]
  var area = 0.0, girth = 0.0, moment = [0.0; 3], width = 0.0
  for (a, b) in lines {
    (u, v) = (a.minus(origin), b.minus(a))
    cross = [0, 1, 2].sum(
      k => normal[k] * (u[(k + 1) % 3] * v[(k + 2) % 3] - u[(k + 2) % 3] * v[(k + 1) % 3])
    )
    part = cross / length(normal) / 2.0
    area += part
    girth += length(v)
    width = max(width, length(u) + length(v))
    for k in 0..3 { moment[k] += part * (2.0 * u[k] + v[k]) / 3.0 }
  }

  figures = found else panic("no loose end is under water")
  rounding = 2.0 * F64.epsilon() * reach
  expect (figures.girth - girth).abs() <= rounding * F64(2 * lines.size)
  expect (figures.area - area).abs() <= rounding * 2.0 * girth
  expect (figures.centroid is none) == (figures.area == 0.0)
  if figures.centroid is some(p) and area.abs() > rounding * 4.0 * girth {
    start = origin.minus(place_at([0, 0, 0]))
    for k, coordinate in [p.x, p.y, p.z] {
      expect (coordinate - start[k] - moment[k] / area).abs()
        <= rounding * (2.0 + 8.0 * girth * width / area.abs())
    }
  }
}

test "a hollow box has the model's figures, at any size, place and slope" (seed: u64) {
  var rng = random.new(seed)
  (place, size) = pick([(3, 4), (30, 4), (30, 14), (0, 30)], edit rng)
  low = List.filled_by(3, _ => signed(place, edit rng))
  shells = hollow_box(low, low.map(at => at + 3 + rng.below((1 << size) - 3)))
  planes = List.filled_by(4, _ => plane_through(shells[0] + shells[1], edit rng))
  expect_box_figures(shells, planes[0], planes, F64((1 << place) + (1 << size)), edit rng)
}

test "a section that's thin enough to be taken for a graze has no girth" {
  var rng = random.new(u64(each(0..10)))
  shells =
    hollow_box([-314_558_480, -842_451_895, 987_847_668], [-314_558_471, -842_451_892, 987_847_671])
  at = plane(314_627_502, 754_072_725, 1, -734_238_743_951_533_163)
  waters = [
    plane(1, -704_246_361, 0, 593_293_680_352_499_256),
    plane(0, 0, -1, -987_847_667),
    plane(1, -1, 0, 527_893_423),
    at,
  ]

  expect_box_figures(shells, at, waters, F64((1 << 30) + (1 << 4)), edit rng)
}

test "a section that's taken for a graze has its wet side's girth, once its dry side is left out" {
  // The plane cuts a billionth off the box's edge along x, and the water passes through that cut.
  far = 1_000_000_000
  mesh = box(point(0, far, far), point(10, far + 10, far + 10))
  at = plane(0, far, far, 2 * far * far + 1)
  water = plane(0, 2 * far, -2 * far, -1)
  wet = mesh.filter(t => [t.a, t.b, t.c].any(p => water.height_of(p) <= 0))
  expect shown(slice(mesh, [at], waters: [water]).sections[0].immersed[0]) == "0, none, 0"
  expect shown(slice(wet, [at], waters: [water]).sections[0].immersed[0]) == "0, none, 10"
}

// Returns its outside and its inside. Its walls are 1 thick.
fn hollow_box(low: [Int], high: [Int]) -> List<List<Triangle>> {
  outside = box(point(low[0], low[1], low[2]), point(high[0], high[1], high[2]))
  inside =
    box(point(low[0] + 1, low[1] + 1, low[2] + 1), point(high[0] - 1, high[1] - 1, high[2] - 1))
  [outside, flipped(inside)]
}

fn expect_box_figures(
  shells: [List<Triangle>],
  at: Plane,
  waters: [Plane],
  reach: F64,
  edit rng: Rng,
) {
  mesh = shells.flat_map(shell => copy shell)

  // A graze isn't part of the border, and nor is an edge in the plane that has a segment each way.
  segments = shells
    .filter(shell => not slice(shell, [at]).outlines.is_empty())
    .flat_map(shell => copy shell)
    .flat_map(t => cut.segments(t, at).filter_map(found => found))
  border = segments
    .filter(one => not segments.has(Segment { from: one.to, to: one.from }))
    .map(one => (place_of(one.from, at), place_of(one.to, at)))
    .filter(((a, b)) => length(a.minus(b)) > 0.0)

  whole = slice(shuffled(mesh, edit rng), [at], waters: waters).sections[0]
  for number, water in waters {
    expect_figures(whole.immersed[number], border, at, water, reach)
    part = slice(without_dry(mesh, water, edit rng), [at], waters: waters).sections[0]
    if shells.any(shell => is_thin_at_the_surface(shell, at, water)) {
      expect part.immersed[number]?.area == whole.immersed[number]?.area
      expect part.immersed[number]?.centroid == whole.immersed[number]?.centroid
    } else {
      expect part.immersed[number] == whole.immersed[number]
    }

    expect_figures_unless_open(part, at, waters)
  }
}

// Whether the plane cuts a section that's taken for a graze, and a corner is dry by less than such
// a section may be thick. Dry triangles can then change the girth, which is NOTES.md's open
// question.
fn is_thin_at_the_surface(shell: [Triangle], at: Plane, water: Plane) -> Bool {
  corners = shell.flat_map(t => [t.a, t.b, t.c])
  up = length([F64(water.normal.x), F64(water.normal.y), F64(water.normal.z)])
  corners.any(p => at.height_of(p) > 0)
    and corners.any(p => at.height_of(p) < 0)
    and slice(shell, [at]).outlines.is_empty()
    and corners.any(p => 0.0 < F64(water.height_of(p)) < 1e-5 * up)
}
