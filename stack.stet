// Parallel planes, such as a hull's stations. They're sorted, so that a triangle only meets those
// that it touches.

import ./geometry { Normal, Plane, Triangle }
import ./section { Builder, Outline }
import ./sieve { Sieve }

pub type Stack {
  normal: Normal,
  // The planes' offsets, kept apart from the builders so that searching them stays in the cache.
  offsets: List<Int>,
  pub readonly builders: List<Builder>,
}
  claim @offsets.is_sorted() and @builders.size == @offsets.size
  claim every at, builder in @builders {
    builder.plane == Plane { normal: @normal, offset: @offsets[at] }
  }

pub spec fn Stack.has_plane(self, index: Int) -> Bool {
  any builder in @builders { builder.index == index }
}

// Each offset comes with its plane's index in the caller's list.
pub fn Stack.new(normal: Normal, planes: [(Int, Size)]) -> Stack {
  claim every (_, index) in planes { result.has_plane(index) }
  claim every builder in result.builders {
    builder.plane.normal == normal and planes.has((builder.plane.offset, builder.index))
  }

  sorted = planes.sorted_by(((offset, _)) => offset)
  Stack {
    normal,
    offsets: sorted.map(((offset, _)) => offset),
    builders: sorted.map(((offset, index)) => Builder.new(index, Plane { normal, offset })),
  }
}

pub fn Stack.sieve(self) -> Sieve { Sieve.new(@normal, @offsets) }

// Cuts the triangle with each plane that it touches, and appends any outlines that it closes.
pub fn Stack.add(edit self, triangle: Triangle, guide: Sieve, edit closed: List<Outline>) {
  a = @normal.level_of(triangle.a)
  b = @normal.level_of(triangle.b)
  c = @normal.level_of(triangle.c)
  (lowest, highest) = (min(a, min(b, c)), max(a, max(b, c)))

  for at in count_below(@offsets, lowest, guide.guess(Int.wrap(lowest)))..@offsets.size {
    if @offsets[at] > highest { break }
    @builders[at].add(triangle, edit closed)
  }
}

// Returns how many of the sorted offsets are less than the level. It tries `guess` first.
fn count_below(offsets: [Int], level: i128, guess: Size) -> Size {
  require guess <= offsets.size
  proved require offsets.is_sorted()
  claim result <= offsets.size
  claim every at, offset in offsets { (offset < level) == (at < result) }

  if (guess == 0 or offsets[guess - 1] < level)
      and (guess == offsets.size or offsets[guess] >= level) {
    return guess
  }

  // The search is much faster on Ints, and a level that isn't one is beyond every offset.
  narrow = Int.of(level) else return if level > 0 { offsets.size } else { 0 }
  offsets.partition_point(offset => offset < narrow)
}
