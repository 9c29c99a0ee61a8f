// Parallel planes, such as a hull's stations. They're sorted, so that a triangle only meets those
// that it touches.

import ./geometry { Normal }
import ./routes { Pattern }
import ./sieve { Sieve }

pub type Stack {
  normal: Normal,
  offsets: List<Int>,
  // The planes' indexes in the caller's list.
  indexes: List<Size>,
}
  claim @offsets.is_sorted() and @indexes.size == @offsets.size

// Each offset comes with its plane's index in the caller's list.
pub fn Stack.new(normal: Normal, planes: [(Int, Size)]) -> Stack {
  sorted = planes.sorted_by(((offset, _)) => offset)
  Stack {
    normal,
    offsets: sorted.map(((offset, _)) => offset),
    indexes: sorted.map(((_, index)) => index),
  }
}

pub fn Stack.sieve(self) -> Sieve { Sieve.new(@normal, @offsets) }

// Visits the index of each plane that the triangle touches, from the lowest, with the sides of it
// that the corners are on. The stack's sieve only speeds up the search.
pub inline fn Stack.each_touched(self, corners: [i32], guide: Sieve, visit: fn(Size, Pattern)) {
  if not @normal.is_short() {
    for (plane, pattern) in @touched_wide(corners) { visit(plane, pattern) }
    return
  }

  a = @normal.short_level_of(geometry.point_at(corners, 0))
  b = @normal.short_level_of(geometry.point_at(corners, 1))
  c = @normal.short_level_of(geometry.point_at(corners, 2))
  (lowest, highest) = (min(a, min(b, c)), max(a, max(b, c)))
  for at in count_below(@offsets, lowest, guide.guess(lowest))..@offsets.size {
    offset = @offsets[at]
    if offset > highest { break }
    visit(@indexes[at], pattern_of(a, b, c, offset))
  }
}

// The same for a normal that's so long that a level may not fit in an Int.
fn Stack.touched_wide(self, corners: [i32]) -> List<(Size, Pattern)> {
  triangle = geometry.triangle_at(corners, 0)
  a = @normal.level_of(triangle.a)
  b = @normal.level_of(triangle.b)
  c = @normal.level_of(triangle.c)
  var touched = List<(Size, Pattern)>()
  for at in @offsets.partition_point(offset => offset < min(a, min(b, c)))..@offsets.size {
    offset = i128(@offsets[at])
    if offset > max(a, max(b, c)) { break }
    touched.push((@indexes[at], pattern_of(a, b, c, offset)))
  }

  touched
}

inline fn side<Level: Ordered>(level: Level, offset: Level) -> Int {
  Int(level >= offset) + Int(level > offset)
}

// A face in the plane is taken to look up.
inline fn pattern_of<Level: Ordered>(a: Level, b: Level, c: Level, offset: Level) -> Pattern {
  9 * side(a, offset) + 3 * side(b, offset) + side(c, offset)
}

// Returns how many of the sorted offsets are less than the level. It's quick if that's `guess`, or
// one more.
inline fn count_below(offsets: [Int], level: Int, guess: Size) -> Size {
  require guess <= offsets.size
  proved require offsets.is_sorted()
  claim result <= offsets.size
  claim every at, offset in offsets { (offset < level) == (at < result) }

  count = if guess < offsets.size { guess + Int(offsets[guess] < level) } else { guess }
  if (count == 0 or offsets[count - 1] < level)
      and (count == offsets.size or offsets[count] >= level) {
    return count
  }

  offsets.partition_point(offset => offset < level)
}
