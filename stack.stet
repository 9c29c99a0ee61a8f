// Parallel planes, such as a hull's stations. They're sorted, so that a triangle only meets those
// that it touches.

import ./geometry { Normal, Plane, Triangle, triangle_at }
import ./routes { Pattern, pattern_at }
import ./rules { height, touches }
import ./sieve { Sieve }

pub type Stack {
  pub readonly normal: Normal,
  offsets: List<Int>,
  // The planes' indexes in the caller's list.
  indexes: List<Size>,
  // That whole list, of which the stack has each plane with its normal once.
  pub readonly planes: ProofOnly<List<Plane>>,
}
  claim @offsets.is_sorted() and @indexes.size == @offsets.size
  claim every at, index in @indexes {
    @planes.get(index) == Plane { normal: @normal, offset: @offsets[at] }
  }
  claim every index, plane in @planes {
    @indexes.count(listed => listed == index) == Int(plane.normal == @normal)
  }

// A triangle, and a plane that it touches. Both are given by index.
pub data Cut { plane: Size, triangle: Size, pattern: Pattern }

// Each offset comes with its plane's index in the caller's list.
pub fn Stack.new(normal: Normal, members: [(Int, Size)], planes: ProofOnly<List<Plane>>) -> Stack {
  proved require lists_parallel(members, normal, planes)
  claim result.normal == normal and result.planes == planes

  sorted = members.sorted_by(((offset, _)) => offset)
  Stack {
    normal,
    offsets: sorted.map(((offset, _)) => offset),
    indexes: sorted.map(((_, index)) => index),
    planes,
  }
}

// Whether these are the offsets and indexes of just the planes that have this normal.
pub spec fn lists_parallel(members: [(Int, Size)], normal: Normal, planes: [Plane]) -> Bool {
  (every (offset, index) in members { planes.get(index) == Plane { normal, offset } })
    and every index, plane in planes {
      members.count(member => member.1 == index) == Int(plane.normal == normal)
    }
}

pub fn Stack.sieve(self) -> Sieve {
  claim @is_served_by(result)

  Sieve.new(@normal, @offsets)
}

pub spec fn Stack.is_served_by(self, sieve: Sieve) -> Bool {
  sieve.normal == @normal and every plane in @planes {
    plane.normal != @normal or sieve.exact_offsets.has(plane.offset)
  }
}

// Appends a cut for each plane that a triangle touches, from the lowest. The stack's sieve only
// speeds up the search.
pub inline fn Stack.cut(self, corners: [i32], number: Size, guide: Sieve, edit cuts: List<Cut>) {
  spec triangle = triangle_at(corners, 0)

  proved require corners.size == 9

  // **No plane is skipped** that the triangle touches, and none is cut twice.
  claim @has_cut(old cuts, cuts, triangle, number, @offsets.size)

  if not @normal.is_short() {
    @cut_wide(triangle_at(corners, 0), number, edit cuts)
    return
  }

  a = @normal.short_level_of(geometry.point_at(corners, 0))
  b = @normal.short_level_of(geometry.point_at(corners, 1))
  c = @normal.short_level_of(geometry.point_at(corners, 2))
  prove @has_levels(triangle, a, b, c)
  (lowest, highest) = (min(a, min(b, c)), max(a, max(b, c)))
  for at in count_below(@offsets, lowest, guide.guess(lowest))..@offsets.size {
    invariant @has_cut(old cuts, cuts, triangle, number, at)

    offset = @offsets[at]
    if offset > highest { break }
    cuts.push(Cut { plane: @indexes[at], triangle: number, pattern: pattern_of(a, b, c, offset) })
  }
}

// The same for a normal that's so long that a level may not fit in an Int.
fn Stack.cut_wide(self, triangle: Triangle, number: Size, edit cuts: List<Cut>) {
  claim @has_cut(old cuts, cuts, triangle, number, @offsets.size)

  a = @normal.level_of(triangle.a)
  b = @normal.level_of(triangle.b)
  c = @normal.level_of(triangle.c)
  prove @has_levels(triangle, a, b, c)
  for at in @offsets.partition_point(offset => offset < min(a, min(b, c)))..@offsets.size {
    invariant @has_cut(old cuts, cuts, triangle, number, at)

    offset = i128(@offsets[at])
    if offset > max(a, max(b, c)) { break }
    cuts.push(Cut { plane: @indexes[at], triangle: number, pattern: pattern_of(a, b, c, offset) })
  }
}

// Whether the cuts that were appended are just the triangle's, by this many of the lowest planes.
spec fn Stack.has_cut(
  self,
  before: [Cut],
  after: [Cut],
  triangle: Triangle,
  number: Int,
  done: Int,
) -> Bool {
  before.is_prefix_of(after)
    and 0 <= done <= @indexes.size
    and (every cut in after[before.size..] {
      cut.triangle == number
        and cut.plane < @planes.size
        and cut.pattern == pattern_at(triangle, @planes[cut.plane])
    })
    and every index, plane in @planes {
      after[before.size..].count(cut => cut.plane == index)
        == if touches(triangle, plane) {
          @indexes[..done].count(listed => listed == index)
        } else {
          0
        }
    }
}

spec fn Stack.has_levels(self, triangle: Triangle, a: Int, b: Int, c: Int) -> Bool {
  every plane in @planes {
    if plane.normal == @normal {
      height(plane, triangle.a) == a - plane.offset
        and height(plane, triangle.b) == b - plane.offset
        and height(plane, triangle.c) == c - plane.offset
    }
  }
}

inline fn side<Level: Ordered>(level: Level, offset: Level) -> Int {
  Int(level >= offset) + Int(level > offset)
}

// A face in the plane is taken to look up.
inline fn pattern_of<Level: Ordered>(a: Level, b: Level, c: Level, offset: Level) -> Pattern {
  9 * side(a, offset) + 3 * side(b, offset) + side(c, offset)
}

// Returns how many of the sorted offsets are less than the level. It's quick if that's `guess`, or
// one more.
inline fn count_below(offsets: [Int], level: Int, guess: Size) -> Size {
  require guess <= offsets.size
  proved require offsets.is_sorted()
  claim result <= offsets.size
  claim every at, offset in offsets { (offset < level) == (at < result) }

  count = if guess < offsets.size { guess + Int(offsets[guess] < level) } else { guess }
  if (count == 0 or offsets[count - 1] < level)
      and (count == offsets.size or offsets[count] >= level) {
    return count
  }

  offsets.partition_point(offset => offset < level)
}
