// Parallel planes, such as a hull's stations. They're sorted, so that a triangle only meets those
// that it touches.

import ./geometry { Normal, Plane, Triangle }
import ./section { Builder, Outline }

pub type Stack {
  normal: Normal,
  // The planes' offsets, kept apart from the builders so that searching them stays in the cache.
  offsets: List<Int>,
  pub readonly builders: List<Builder>,
  // How many planes were below the last triangle. The next one is usually its neighbor.
  recent: Size = 0,
}

// Each offset comes with its plane's index in the caller's list.
pub fn Stack.new(normal: Normal, take planes: List<(Int, Size)>) -> Stack {
  planes.sort()
  Stack {
    normal,
    offsets: planes.map(((offset, _)) => offset),
    builders: planes.map(((offset, index)) => Builder.new(index, Plane { normal, offset })),
  }
}

// Cuts the triangle with each plane that it touches, and appends any outlines that it closes.
pub fn Stack.add(edit self, triangle: Triangle, edit closed: List<Outline>) {
  a = @normal.level_of(triangle.a)
  b = @normal.level_of(triangle.b)
  c = @normal.level_of(triangle.c)
  (lowest, highest) = (min(a, min(b, c)), max(a, max(b, c)))

  @recent = count_below(@offsets, lowest, @recent)
  for at in @recent..@offsets.size {
    if @offsets[at] > highest { break }
    @builders[at].add(triangle, edit closed)
  }
}

// Returns how many of the sorted offsets are less than the level. It tries `guess` first.
fn count_below(offsets: [Int], level: i128, guess: Size) -> Size {
  require guess <= offsets.size

  if (guess == 0 or offsets[guess - 1] < level)
      and (guess == offsets.size or offsets[guess] >= level) {
    return guess
  }

  // The search is much faster on Ints, and a level that isn't one is beyond every offset.
  narrow = Int.of(level) else return if level > 0 { offsets.size } else { 0 }
  offsets.partition_point(offset => offset < narrow)
}
