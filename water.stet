// Decides, exactly, which points of a section are under a water.

import ./geometry { Crossing, Plane, Position }
import ./rules

// A water, as one plane meets it. Its surface's normal points up, into the air.
pub data Water { plane: Plane, surface: Plane }

// Returns whether a crossing is under water. One that's on the surface isn't, unless the whole
// plane lies in it.
pub fn Water.covers(self, crossing: Crossing) -> Bool {
  claim result == rules.is_under(@plane, @surface, crossing)

  (high, low) = @scaled_height(crossing)
  high < 0 or (high == 0 and low == 0 and @is_parallel())
}

fn Water.is_parallel(self) -> Bool {
  (a, b) = (@plane.normal, @surface.normal)
  Int(a.y) * b.z == Int(a.z) * b.y
    and Int(a.z) * b.x == Int(a.x) * b.z
    and Int(a.x) * b.y == Int(a.y) * b.x
}

// Returns a crossing's height over the surface, in the units of Plane.height_of. It's rounded only
// at the end, so it's good even for a side that's almost level with the water.
pub fn Water.height_at(self, crossing: Crossing) -> F64 {
  (high, low) = @scaled_height(crossing)
  (of_upper, of_lower) = @weights(crossing)
  (F64(high) * F64(word) + F64(low)) / F64(of_upper + of_lower)
}

// A crossing is the mean of its edge's ends, with these weights.
inline fn Water.weights(self, crossing: Crossing) -> (i128, i128) {
  rise = @plane.height_of(crossing.upper)
  if rise == 0 { (1, 0) } else { (-@plane.height_of(crossing.lower), rise) }
}

const word = 1 << 32

// Returns that height times the sum of the weights. It can take 131 bits, so it comes as a number
// of words and what's left over, which is less than one.
inline fn Water.scaled_height(self, crossing: Crossing) -> (i128, i128) {
  claim 0 <= result.1 < word
  claim result.0 * word + result.1
    == rules.height_of_place(@surface, rules.place_of(@plane, crossing))

  (upper, lower) = (@surface.height_of(crossing.upper), @surface.height_of(crossing.lower))
  (of_upper, of_lower) = @weights(crossing)
  high = upper * (of_upper >> 32) + lower * (of_lower >> 32)
  low = upper * (of_upper & (word - 1)) + lower * (of_lower & (word - 1))
  (high + (low >> 32), low & (word - 1))
}

// A box on the grid.
pub type Bounds { low: [Int; 3], high: [Int; 3] }

// Returns a box around some crossings, given their positions. It's a unit wider on each side, since
// those are rounded.
pub fn Bounds.around(points: [Position]) -> Bounds {
  var low = [F64.infinity(); 3], high = [-F64.infinity(); 3]
  for point in points {
    for axis, at in [point.x, point.y, point.z] {
      low[axis] = if at < low[axis] { at } else { low[axis] }
      high[axis] = if at > high[axis] { at } else { high[axis] }
    }
  }

  var bounds = Bounds { low: [0; 3], high: [0; 3] }
  for axis in 0..3 {
    bounds.low[axis] = (low[axis].floor().to_int() else panic("it's on the grid")) - 1
    bounds.high[axis] = (high[axis].ceil().to_int() else panic("it's on the grid")) + 1
  }

  bounds
}

// Returns whether all of a box is under water, or none if the surface meets it.
pub inline fn Water.covers_all(self, bounds: Bounds) -> Bool? {
  var lowest = -i128(@surface.offset), highest = lowest
  for axis, part in [@surface.normal.x, @surface.normal.y, @surface.normal.z] {
    (a, b) = (bounds.low[axis] * part, bounds.high[axis] * part)
    lowest += min(a, b)
    highest += max(a, b)
  }

  if highest < 0 { true } else if lowest > 0 { false } else { none }
}
