import big { Integer }
import random
import ./shapes { pick, plane, point, signed }

test "a loose end that's on the surface isn't under it, though its position is rounded" {
  rim = Crossing { upper: point(400, 0, 60), lower: point(0, 80, 60) }
  station = plane(1, 0, 0, 13)
  expect not Water { plane: station, surface: plane(-1, 5, 20, 1574) }.covers(rim)
  expect Water { plane: station, surface: plane(-1, 5, 20, 1574) }.height_at(rim) == 0.0
  expect Water { plane: station, surface: plane(-1, 5, 20, 1575) }.covers(rim)
}

test "a plane that lies in the surface is under it, whichever way they face" {
  edge = Crossing { upper: point(1, 2, 30), lower: point(5, 6, 30) }
  waterline = each(plane(0, 0, 1, 30), plane(0, 0, -7, -210))
  expect Water { plane: waterline, surface: plane(0, 0, 2, 60) }.covers(edge)
  expect not Water { plane: waterline, surface: plane(0, 0, 2, 59) }.covers(edge)
}

test "heights are right across the whole grid, even next to the surface" (seed: u64) {
  var rng = random.new(seed)
  bits = pick([2, 16, 31, 31], edit rng)
  parts =
    List.filled_by(12, _ => pick([signed(bits, edit rng), (1 << bits) - 1, -(1 << bits)], edit rng))
  (a, b) = (point(parts[0], parts[1], parts[2]), point(parts[3], parts[4], parts[5]))
  normal = plane(parts[6], parts[7], parts[8], 0).normal
  (lower, upper) = if normal.level_of(a) < normal.level_of(b) { (a, b) } else { (b, a) }
  (bottom, top) = (normal.level_of(lower), normal.level_of(upper))
  offset = Int.of(top - (top - bottom) / pick([2, 3, 1 << 62], edit rng)) else return
  (rise, fall) = (Integer.from_i128(top - offset), Integer.from_i128(offset - bottom))
  if not rise.is_zero() and fall.is_zero() { return }

  // The surface passes as near to the crossing as it can, or else far from it.
  up = plane(parts[9], parts[10], parts[11], 0).normal
  (high, low) = (Integer.from_i128(up.level_of(upper)), Integer.from_i128(up.level_of(lower)))
  (level, scale) = if rise.is_zero() {
    (high, Integer.from_int(1))
  } else {
    (high.mul(fall).add(low.mul(rise)), rise.add(fall))
  }

  near = (level.div_rem_floor(scale) else panic("it's positive")).quotient.add_int(rng.below(2))
  draft =
    pick([near.to_int() else 0, near.to_int() else 0, Int.min_value(), Int.max_value()], edit rng)
  height = level.sub(scale.mul_int(draft)).divide_to_float(scale) else panic("it's finite")

  water = Water { plane: Plane { normal, offset }, surface: Plane { normal: up, offset: draft } }
  crossing = Crossing { upper, lower }
  expect (water.height_at(crossing) - height).abs() <= 1e-15 * height.abs()
  expect water.covers(crossing) == (height < 0.0 or (height == 0.0 and water.is_parallel()))
  if water.covers_all(Bounds.around([water.plane.position_of(crossing)])) is some(is_covered) {
    expect is_covered == water.covers(crossing)
  }
}
