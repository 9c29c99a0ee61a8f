// Finds the few triangles that may touch a plane, from the boxes around them, in floats. It lets
// through some that only come close, and never drops one that touches.

import masks
import ./boxes { Boxes, Row, Side, block_size, lanes, lesser }
import ./geometry { Normal }

// The rounded offsets of some parallel planes.
pub type Sieve {
  // The sizes of the normal's parts, and the sides of a box that are lowest and highest along it.
  weights: [F32; 3],
  low_sides: [Side; 3],
  high_sides: [Side; 3],
  offsets: List<F32>,
  // The levels from the lowest plane to the highest are divided into equal cells.
  lowest: F32,
  highest: F32,
  cells_per_level: F32,
  last_cell: F32,
  // For each cell, how many planes are in earlier cells.
  planes_before: List<Size> = [],
  // For each cell, the next two different offsets after theirs, packed so that one load gets both.
  next_offsets: List<u64> = [],
}

// A triangle that a sieve let through. Each is named by its place in the list that was given.
pub data Candidate { sieve: Size, triangle: Size }

// The offsets have to be sorted.
pub fn Sieve.new(normal: Normal, offsets: [Int]) -> Sieve {
  require offsets.size > 0

  (x, y, z) = (3 * Int(normal.x < 0), 3 * Int(normal.y < 0), 3 * Int(normal.z < 0))
  rounded = offsets.map(offset => F32(offset))
  (lowest, highest, last_cell) = (rounded[0], rounded[rounded.size - 1], F32(4 * rounded.size))
  var sieve = Sieve {
    weights: [F32(normal.x).abs(), F32(normal.y).abs(), F32(normal.z).abs()],
    low_sides: [x, 1 + y, 2 + z],
    high_sides: [3 - x, 4 - y, 5 - z],
    offsets: rounded,
    lowest,
    highest,
    cells_per_level: if lowest < highest { last_cell / (highest - lowest) } else { 0.0 },
    last_cell,
  }

  var before: Size = 0, beyond: Size = 0
  for cell in 0..=last_cell.to_int_clamped() {
    while before < offsets.size and sieve.cell_of(rounded[before]) < cell { before += 1 }
    first = rounded.get(before) else F32.infinity()
    while beyond < rounded.size and rounded[beyond] <= first { beyond += 1 }
    second = rounded.get(beyond) else F32.infinity()
    sieve.planes_before.push(before)
    sieve.next_offsets.push(u64(first.bits()) | (u64(second.bits()) << 32))
  }

  sieve
}

// However this rounds, a higher level never gets an earlier cell. Nothing else about it matters to
// the answers.
inline fn Sieve.cell_of(self, level: F32) -> u32 {
  u32(lesser((level - @lowest) * @cells_per_level, @last_cell).to_int_clamped(0, 1 << 24))
}

// Returns roughly how many of the planes are below the level.
pub fn Sieve.guess(self, level: Int) -> Size { @planes_before[@cell_of(F32(level))] }

// Sifts triangles of nine coordinates each, a block at a time, until it has found `enough`
// candidates. Returns how many triangles it went through. Each sieve's candidates are in order.
pub fn sift(
  sieves: [Sieve],
  coordinates: [i32],
  enough: Size,
  edit found: List<Candidate>,
) -> Size {
  count = coordinates.size / 9
  if count > 8 or count * sieves.size > 8 {
    return sift_blocks(sieves, coordinates, enough, edit found)
  }

  // So few are quicker to cut than to sift.
  for sieve in 0..sieves.size {
    for triangle in 0..count { found.push(Candidate { sieve, triangle }) }
  }

  count
}

simd fn sift_blocks(
  sieves: [Sieve],
  coordinates: [i32],
  enough: Size,
  edit found: List<Candidate>,
) -> Size {
  var block = Boxes.new(), spans = Spans {}, done: Size = 0
  for part in coordinates.chunks(9 * block_size) {
    block.measure(part)
    all_rows = (u64(1) << block.count.ceil_div(lanes)) - 1
    for number, sieve in sieves {
      // Where neighbors come together, most rows are clear of the planes as a whole.
      margins = sieve.margins(block)
      var rows = sieve.sift_rows(block, margins) & all_rows
      if rows == 0 { continue }

      var kept = sieve.sift_triangles(block, margins, rows, edit spans)
      rows = masks.bitmask_x16(row => kept[row] != 0)
      while rows != 0 {  // One loop for both masks has only one exit to mispredict.
        row = masks.first_set_bit(rows)
        at = row * lanes + masks.first_set_bit(kept[row])
        if at < block.count { found.push(Candidate { sieve: number, triangle: done + at }) }
        kept[row] &= kept[row] - 1
        rows &= rows - u64(kept[row] == 0)
      }
    }

    done += block.count
    if found.size >= enough { break }
  }

  done
}

// Returns, for each row, more than rounding can change a level by. That's at most five parts in
// 2^24 of its terms' sizes: one for the coordinate, one for the normal and three for the sums.
inline fn Sieve.margins(self, block: Boxes) -> Row {
  var margins = [F32(0); lanes]
  for axis in 0..3 {
    for k in 0..lanes {
      size = -lesser(block.of_rows[axis * lanes + k], block.of_rows[(axis + 3) * lanes + k])
      margins[k] = size.mul_add(@weights[axis], margins[k])
    }
  }

  for k in 0..lanes { margins[k] *= 8.0 / F32(1 << 24) }
  margins
}

// Returns a level below and a level above each of 16 boxes.
inline fn Sieve.span(self, sides: [F32], at: Size, margins: Row) -> (Row, Row) {
  var low = margins, high = margins
  for k in 0..lanes { low[k] = -low[k] }
  for axis in 0..3 {
    weight = @weights[axis]
    low_at = @low_sides[axis] * (sides.size / 6) + at
    high_at = @high_sides[axis] * (sides.size / 6) + at
    for k in 0..lanes { low[k] = sides[low_at + k].mul_add(weight, low[k]) }
    for k in 0..lanes { high[k] = sides[high_at + k].mul_add(-weight, high[k]) }
  }

  (low, high)
}

// Returns whether a plane may be between two levels, given the next offsets of the lower one's
// cell.
inline fn may_hold(low: F32, high: F32, offsets: u64) -> Bool {
  first = F32.from_bits(u32.wrap(offsets))
  (if first < low { second_of(offsets) } else { first }) <= high
}

inline fn second_of(offsets: u64) -> F32 { F32.from_bits(u32(offsets >> 32)) }

// Returns a bit for each row whose box may touch a plane.
inline fn Sieve.sift_rows(self, block: Boxes, margins: Row) -> u64 {
  (low, high) = @span(block.of_rows, 0, margins)
  if @lowest == @highest {
    return masks.bitmask_x16(k => (low[k] <= @lowest) & (@lowest <= high[k]))
  }

  var cells = [u32(0); lanes], offsets = [u64(0); lanes]
  for k in 0..lanes { cells[k] = @cell_of(low[k]) }
  for k in 0..lanes { offsets[k] = @next_offsets[cells[k]] }
  rows = masks.bitmask_x16(k => may_hold(low[k], high[k], offsets[k]))
  crowded = masks.bitmask_x16(k => second_of(offsets[k]) < low[k])
  if crowded == 0 { rows } else { rows & ~@clear_rows(crowded, low, high) }
}

// Where planes are bunched, a cell's two offsets can both be too low to tell anything. This
// searches all of the offsets for each such row, and returns those that no plane touches.
fn Sieve.clear_rows(self, rows: u64, low: Row, high: Row) -> u64 {
  var clear: u64 = 0
  each_row(rows, row => {
    next = @offsets.get(@offsets.partition_point(offset => offset < low[row])) else F32.infinity()
    if next > high[row] { clear |= u64(1) << row }
  })

  clear
}

// Scratch space, with an item for each triangle of the rows that are being sifted.
type Spans {
  low: [F32; block_size] = [0.0; block_size],
  high: [F32; block_size] = [0.0; block_size],
  cells: [u32; block_size] = [0; block_size],
  offsets: [u64; block_size] = [0; block_size],
}

// Returns, for each of these rows, a bit for each triangle whose box may touch a plane.
inline fn Sieve.sift_triangles(
  self,
  block: Boxes,
  margins: Row,
  rows: u64,
  edit spans: Spans,
) -> [u16; lanes] {
  var kept = [u16(0); lanes]
  if @lowest == @highest {
    each_row(rows, row => {
      (low, high) = @span(block.of_triangles, row * lanes, [margins[row]; lanes])
      kept[row] = masks.bitmask_x16(k => (low[k] <= @lowest) & (@lowest <= high[k]))
    })

    return kept
  }

  // As one loop, each row would wait for its cells to leave a vector and its offsets to enter one.
  each_row(rows, row => {
    (low, high) = @span(block.of_triangles, row * lanes, [margins[row]; lanes])
    for k in 0..lanes { spans.low[row * lanes + k] = low[k] }
    for k in 0..lanes { spans.high[row * lanes + k] = high[k] }
    for k in 0..lanes { spans.cells[row * lanes + k] = @cell_of(low[k]) }
  })

  each_row(rows, row => {
    for k in 0..lanes {
      spans.offsets[row * lanes + k] = @next_offsets[spans.cells[row * lanes + k]]
    }
  })

  each_row(rows, row => {
    at = row * lanes
    kept[row] =
      masks.bitmask_x16(k => may_hold(spans.low[at + k], spans.high[at + k], spans.offsets[at + k]))
  })

  kept
}

inline fn each_row(rows: u64, visit: fn(masks.Lane16)) {
  var rest = rows
  while rest != 0 {
    visit(masks.first_set_bit(rest))
    rest = masks.clear_first_set_bit(rest)
  }
}
