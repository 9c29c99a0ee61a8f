// Finds the few triangles that may touch a plane, from the boxes around them, in floats. It lets
// through some that only come close, and never drops one that touches.

part proofs/sieve

import masks
import ./boxes { Boxes, Row, Side, block_size, lanes, lesser, are_on_grid, encloses, holds }
import ./geometry { Normal, Plane, Point, Triangle }
import ./rounding { margin_at, margin_share, rough_level }
import ./rules { height, image_of, is_in_half, touches, triangles_in }

// The rounded offsets of some parallel planes.
pub type Sieve {
  // The sizes of the normal's parts, and the sides of a box that are lowest and highest along it.
  weights: [F32; 3],
  low_sides: [Side; 3],
  high_sides: [Side; 3],
  offsets: List<F32>,
  // The levels from the lowest plane to the highest are divided into equal cells.
  lowest: F32,
  highest: F32,
  cells_per_level: F32,
  last_cell: F32,
  // For each cell, how many planes are in earlier cells.
  planes_before: List<Size> = [],
  // For each cell, the next two different offsets after theirs, packed so that one load gets both.
  next_offsets: List<u64> = [],
  // What was rounded.
  pub readonly normal: ProofOnly<Normal>,
  pub readonly exact_offsets: ProofOnly<List<Int>>,
}
  claim every axis, part in [@normal.x, @normal.y, @normal.z] {
    identical(@weights[axis], F32(part).abs())
      and @low_sides[axis] == (if part < 0 { axis + 3 } else { axis })
      and @high_sides[axis] == if part < 0 { axis } else { axis + 3 }
  }
  claim identical(@offsets, @exact_offsets.map(offset => F32(offset))) and ascend(@offsets)
  claim every offset in @offsets { @lowest <= offset <= @highest }
  claim -1e19 <= @lowest <= @highest <= 1e19
    and 0.0 <= @cells_per_level <= 2e18
    and 0.0 <= @last_cell <= 1e18
  claim every cell, next in @next_offsets {
    every offset in @offsets { @cell_of(offset) < cell or is_announced(offset, next) }
  }

// Whether a triangle touches one of the planes.
pub spec fn Sieve.must_keep(self, triangle: Triangle) -> Bool {
  opaque

  any offset in @exact_offsets { touches(triangle, Plane { normal: @normal, offset }) }
}

// A triangle that a sieve let through. Each is named by its place in the list that was given.
pub data Candidate { sieve: Size, triangle: Size }

// The offsets have to be sorted.
pub fn Sieve.new(normal: Normal, offsets: [Int]) -> Sieve {
  require offsets.size > 0
  proved require offsets.is_sorted()
  claim result.normal == normal and result.exact_offsets == offsets

  (x, y, z) = (3 * Int(normal.x < 0), 3 * Int(normal.y < 0), 3 * Int(normal.z < 0))
  rounded = offsets.map(offset => F32(offset))
  proof rounding_keeps_order(offsets, rounded)
  (lowest, highest, last_cell) = (rounded[0], rounded[rounded.size - 1], F32(4 * rounded.size))
  var sieve = Sieve {
    weights: [F32(normal.x).abs(), F32(normal.y).abs(), F32(normal.z).abs()],
    low_sides: [x, 1 + y, 2 + z],
    high_sides: [3 - x, 4 - y, 5 - z],
    offsets: rounded,
    lowest,
    highest,
    cells_per_level: cells_per_level(lowest, highest, last_cell),
    last_cell,
    normal: proof_only(normal),
    exact_offsets: proof_only(offsets),
  }

  var before: Size = 0, beyond: Size = 0
  for cell in 0..=last_cell.to_int_clamped() {
    invariant every at in 0..before { sieve.cell_of(rounded[at]) < cell }
    invariant before <= rounded.size and beyond <= rounded.size and sieve.next_offsets.size == cell
    invariant every at in 0..beyond { before == rounded.size or rounded[at] <= rounded[before] }

    spec earlier = before
    while before < offsets.size and sieve.cell_of(rounded[before]) < cell { before += 1 }
    prove before == rounded.size or rounded[earlier] <= rounded[before]
    first = rounded.get(before) else F32.infinity()
    while beyond < rounded.size and rounded[beyond] <= first { beyond += 1 }
    second = rounded.get(beyond) else F32.infinity()
    sieve.planes_before.push(before)
    sieve.next_offsets.push(pair_of(first, second))
  }

  sieve
}

fn cells_per_level(lowest: F32, highest: F32, last_cell: F32) -> F32 {
  proved require -1e19 <= lowest <= highest <= 1e19 and 0.0 <= last_cell <= 1e18
  claim 0.0 <= result <= 2e18

  if highest - lowest >= 1.0 { last_cell / (highest - lowest) } else { 0.0 }
}

// However this rounds, a higher level never gets an earlier cell. Nothing else about it matters to
// the answers.
inline fn Sieve.cell_of(self, level: F32) -> u32 {
  u32(lesser((level - @lowest) * @cells_per_level, @last_cell).to_int_clamped(0, 1 << 24))
}

// Returns roughly how many of the planes are below the level.
pub fn Sieve.guess(self, level: Int) -> Size { @planes_before[@cell_of(F32(level))] }

// Sifts triangles of nine coordinates each, a block at a time, until it has found `enough`
// candidates. Returns how many triangles it went through. Each sieve's candidates are in order.
pub fn sift(
  sieves: [Sieve],
  coordinates: [i32],
  enough: Size,
  edit found: List<Candidate>,
) -> Size {
  proved require coordinates.size % 9 == 0 and found.is_empty()

  // **No triangle is dropped** that touches a plane, and none is let through twice.
  claim min(1, coordinates.size / 9) <= result <= coordinates.size / 9
  claim are_sifted(found, sieves, triangles_in(coordinates), result)

  count = coordinates.size / 9
  if count > 8 or count * sieves.size > 8 {
    return sift_blocks(sieves, coordinates, enough, edit found)
  }

  // So few are quicker to cut than to sift.
  for sieve in 0..sieves.size {
    for triangle in 0..count {
      invariant every one: Candidate {
        found.count_of(one) == Int(
          one.sieve <= sieve and one.triangle < if one.sieve < sieve { count } else { triangle }
        )
      }

      found.push(Candidate { sieve, triangle })
    }
  }

  count
}

// Whether these candidates will do for this many of a mesh's triangles.
pub spec fn are_sifted(found: [Candidate], sieves: [Sieve], mesh: [Triangle], done: Int) -> Bool {
  every one: Candidate { is_sifted(found, sieves, mesh, one, done) }
}

spec fn is_sifted(
  found: [Candidate],
  sieves: [Sieve],
  mesh: [Triangle],
  one: Candidate,
  done: Int,
) -> Bool {
  if one.sieve >= sieves.size or one.triangle >= done { return found.count_of(one) == 0 }
  one.triangle < mesh.size
    and Int(sieves[one.sieve].must_keep(mesh[one.triangle])) <= found.count_of(one) <= 1
}

simd fn sift_blocks(
  sieves: [Sieve],
  coordinates: [i32],
  enough: Size,
  edit found: List<Candidate>,
) -> Size {
  proved require coordinates.size % 9 == 0 and found.is_empty()
  claim min(1, coordinates.size / 9) <= result <= coordinates.size / 9
  claim are_sifted(found, sieves, triangles_in(coordinates), result)

  spec mesh = triangles_in(coordinates)
  var block = Boxes.new(), spans = Spans {}, done: Size = 0
  while 9 * done < coordinates.size {
    invariant done <= mesh.size and are_sifted(found, sieves, mesh, done)

    part = coordinates[9 * done..].first_items(9 * block_size)
    block.measure(part)
    triangles: ProofOnly<List<Triangle>> = proof_only(triangles_in(part))
    for number, sieve in sieves {
      invariant every one: Candidate {
        is_sifted(found, sieves, mesh, one, done + if one.sieve < number { block.count } else { 0 })
      }

      sieve.sift_block(
        block,
        triangles,
        Candidate { sieve: number, triangle: done },
        edit spans,
        edit found,
      )
    }

    done += block.count
    if found.size >= enough { break }
  }

  done
}

// Sifts a half's triangles, and marks each one that may touch a plane, or whose image in y = 0 may.
pub fn sift_half(sieves: [Sieve], coordinates: [i32], edit is_kept: List<Bool>) {
  proved require coordinates.size % 9 == 0 and triangles_in(coordinates).all(is_in_half)

  // **No triangle is dropped** that touches a plane, or whose image does.
  claim is_kept.size == coordinates.size / 9
    and are_marked(is_kept, sieves, triangles_in(coordinates))

  count = coordinates.size / 9
  are_few = count <= 32  // So few are quicker to mirror than to sift.
  is_kept.clear()
  is_kept.grow_to(count, are_few)
  if not are_few { sift_half_blocks(sieves, coordinates, edit is_kept) }
}

// Whether each of a half's triangles is marked if a sieve must keep it, or its image.
pub spec fn are_marked(is_kept: [Bool], sieves: [Sieve], half: [Triangle]) -> Bool {
  half.size <= is_kept.size and every at, triangle in half {
    every sieve in sieves {
      if sieve.must_keep(triangle) or sieve.must_keep(image_of(triangle)) { is_kept[at] }
    }
  }
}

simd fn sift_half_blocks(sieves: [Sieve], coordinates: [i32], edit is_kept: [Bool]) {
  spec half = triangles_in(coordinates)

  proved require coordinates.size == 9 * is_kept.size and half.all(is_in_half)
  claim are_marked(is_kept, sieves, half)

  var block = Boxes.new(), spans = Spans {}, found = List<Candidate>(), done: Size = 0
  while 9 * done < coordinates.size {
    part = coordinates[9 * done..].first_items(9 * block_size)
    block.measure(part)
    proof rules.triangles_in_part(coordinates, done, done + block.count)
    triangles: ProofOnly<List<Triangle>> = proof_only(triangles_in(part))
    edit marks = is_kept[done..done + block.count]
    for number, sieve in sieves {
      invariant every at, triangle in triangles {
        every earlier in sieves[..number] { marks[at] or not earlier.must_keep(triangle) }
      }

      sieve.mark_block(block, triangles, edit spans, edit found, edit marks)
    }

    block.mirror(triangles)
    images: ProofOnly<List<Triangle>> = proof_only(triangles.map(image_of))
    for number, sieve in sieves {
      invariant every at, triangle in triangles {
        every one in sieves { marks[at] or not one.must_keep(triangle) }
      }

      invariant are_marked(marks, sieves[..number], triangles)

      // An image has its triangle's levels, unless the normal has a part in y.
      proof no_weight_ignores_y(sieve)
      if sieve.weights[1] != 0.0 {
        sieve.mark_block(block, images, edit spans, edit found, edit marks)
      }
    }

    prove are_marked(is_kept, sieves, half[..done])
    done += block.count
  }
}

// Marks a block's candidates. `spans` and `found` are scratch space.
inline fn Sieve.mark_block(
  self,
  block: Boxes,
  triangles: ProofOnly<List<Triangle>>,
  edit spans: Spans,
  edit found: List<Candidate>,
  edit marks: [Bool],
) {
  proved require block.are_around(triangles) and marks.size == triangles.size
  claim every at, triangle in triangles {
    if (old marks)[at] or @must_keep(triangle) { marks[at] }
  }

  found.clear()
  @sift_block(block, triangles, Candidate { sieve: 0, triangle: 0 }, edit spans, edit found)
  prove every at, triangle in triangles {
    if @must_keep(triangle) { found.count_of(Candidate { sieve: 0, triangle: at }) > 0 }
  }

  for done, one in found {
    invariant every earlier in found[..done] { marks.get(earlier.triangle) == true }

    marks[one.triangle] = true
  }
}

// Appends a block's candidates. `first` is what its first triangle would be called.
inline fn Sieve.sift_block(
  self,
  block: Boxes,
  triangles: ProofOnly<List<Triangle>>,
  first: Candidate,
  edit spans: Spans,
  edit found: List<Candidate>,
) {
  proved require block.are_around(triangles)
  claim every one: Candidate {
    (at, added) = (one.triangle - first.triangle, found.count_of(one) - (old found).count_of(one))
    if one.sieve == first.sieve and 0 <= at < triangles.size {
      Int(@must_keep(triangles[at])) <= added <= 1
    } else {
      added == 0
    }
  }

  // Where neighbors come together, most rows are clear of the planes as a whole.
  margins = @margins(block)
  prove every at, triangle in triangles {
    if @must_keep(triangle) {
      @may_touch(block.of_rows, at / lanes, margins[at / lanes])
        and @may_touch(block.of_triangles, at, margins[at / lanes])
    }
  } by {
    boxes_may_touch(self, block, at, triangle)
  }

  rows = first_rows(@sift_rows(block, margins), block.count.ceil_div(lanes))

  if rows == 0 { return }

  kept = @sift_triangles(block, margins, rows, edit spans)

  list_kept(kept, block.count, first, edit found)
}

inline fn first_rows(rows: u64, count: Size) -> u64 {
  require count <= lanes
  claim every row in 0..64 { has_bit(result, row) == (row < count and has_bit(rows, row)) }

  rows & ((u64(1) << count) - 1)
}

// Appends a candidate for each of the first `count` bits that's set.
inline fn list_kept(
  take kept: [u16; lanes],
  count: Size,
  first: Candidate,
  edit found: List<Candidate>,
) {
  claim every one: Candidate {
    at = one.triangle - first.triangle
    found.count_of(one)
      == (old found).count_of(one)
        + Int(one.sieve == first.sieve and at < count and is_set(kept, at))
  }

  spec all = kept
  var rows: u64 = masks.bitmask_x16(row => kept[row] != 0)
  while rows != 0 {  // One loop for both masks has only one exit to mispredict.
    invariant every bit in 0..block_size {
      if is_set(kept, bit) { is_set(all, bit) }
    }

    invariant every one: Candidate {
      bit = one.triangle - first.triangle
      found.count_of(one)
        == (old found).count_of(one) + Int(
          one.sieve == first.sieve and bit < count and is_set(all, bit) and not is_set(kept, bit)
        )
    }

    at = take_first(edit kept, edit rows)
    if at < count {
      found.push(Candidate { ..first, triangle: first.triangle + at })
    }
  }
}

// Clears the first bit that's set, and returns its place. `rows` says which masks have any.
inline fn take_first(edit kept: [u16; lanes], edit rows: u64) -> Size {
  proved require rows != 0
    and every other in 0..64 { has_bit(rows, other) == (other < lanes and kept[other] != 0) }
  claim every other in 0..64 { has_bit(rows, other) == (other < lanes and kept[other] != 0) }
  claim is_set(old kept, result)
  claim every at in 0..block_size { is_set(kept, at) == (at != result and is_set(old kept, at)) }

  row = masks.first_set_bit(rows)
  lane = masks.first_set_bit(kept[row])
  kept[row] = u16(masks.clear_first_set_bit(kept[row]))
  prove every other in 0..64 {
    has_bit(masks.clear_first_set_bit(rows), other) == (has_bit(rows, other) and other != row)
  }

  rows &= rows - u64(kept[row] == 0)
  row * lanes + lane
}

// Returns, for each row, more than rounding can change a level by.
inline fn Sieve.margins(self, block: Boxes) -> Row {
  claim every k in 0..lanes {
    identical(result[k], @weighed_size(block, k, 3) * margin_share)
  }

  var margins = [F32(0); lanes]
  for axis in 0..3 {
    invariant every k in 0..lanes { identical(margins[k], @weighed_size(block, k, axis)) }

    for k in 0..lanes {
      size = -lesser(block.of_rows[axis * lanes + k], block.of_rows[(axis + 3) * lanes + k])
      margins[k] = size.mul_add(@weights[axis], margins[k])
    }
  }

  for k in 0..lanes { margins[k] *= margin_share }
  margins
}

// Returns a level below and a level above each of 16 boxes.
inline fn Sieve.span(self, sides: [F32], at: Size, margins: Row) -> (Row, Row) {
  proved require at + lanes <= sides.size / 6
  claim every k in 0..lanes {
    identical(result.0[k], @low_of(sides, at + k, margins[k], 3))
      and identical(result.1[k], @high_of(sides, at + k, margins[k], 3))
  }

  var low = margins, high = margins
  for k in 0..lanes { low[k] = -low[k] }
  for axis in 0..3 {
    invariant every k in 0..lanes {
      identical(low[k], @low_of(sides, at + k, margins[k], axis))
        and identical(high[k], @high_of(sides, at + k, margins[k], axis))
    }

    weight = @weights[axis]
    low_at = @low_sides[axis] * (sides.size / 6) + at
    high_at = @high_sides[axis] * (sides.size / 6) + at
    for k in 0..lanes { low[k] = sides[low_at + k].mul_add(weight, low[k]) }
    for k in 0..lanes { high[k] = sides[high_at + k].mul_add(-weight, high[k]) }
  }

  (low, high)
}

// Returns whether a plane may be between two levels, given the next offsets of the lower one's
// cell.
inline fn may_hold(low: F32, high: F32, offsets: u64) -> Bool {
  first = first_of(offsets)
  (if first < low { second_of(offsets) } else { first }) <= high
}

fn pair_of(first: F32, second: F32) -> u64 {
  proved require not first.is_nan() and not second.is_nan()
  claim first_of(result) == first and second_of(result) == second

  u64(first.bits()) | (u64(second.bits()) << 32)
}

inline fn first_of(offsets: u64) -> F32 { F32.from_bits(u32.wrap(offsets)) }
inline fn second_of(offsets: u64) -> F32 { F32.from_bits(u32(offsets >> 32)) }

// Returns a bit for each row whose box may touch a plane.
inline fn Sieve.sift_rows(self, block: Boxes, margins: Row) -> u64 {
  claim every k in 0..lanes {
    if @may_touch(block.of_rows, k, margins[k]) { has_bit(result, k) }
  }

  (low, high) = @span(block.of_rows, 0, margins)
  if @lowest == @highest {
    return masks.bitmask_x16(k => (low[k] <= @lowest) & (@lowest <= high[k]))
  }

  var cells = [u32(0); lanes], offsets = [u64(0); lanes]
  for k in 0..lanes { cells[k] = @cell_of(low[k]) }
  for k in 0..lanes { offsets[k] = @next_offsets[cells[k]] }
  prove every k in 0..lanes {
    if @brackets(low[k], high[k]) { may_hold(low[k], high[k], offsets[k]) }
  } by {
    cell_may_hold(self, low[k], high[k])
  }

  rows = masks.bitmask_x16(k => may_hold(low[k], high[k], offsets[k]))
  crowded = masks.bitmask_x16(k => second_of(offsets[k]) < low[k])
  if crowded == 0 { rows } else { rows & ~@clear_rows(crowded, low, high) }
}

// Where planes are bunched, a cell's two offsets can both be too low to tell anything. This
// searches all of the offsets for each such row, and returns those that no plane touches.
fn Sieve.clear_rows(self, rows: u64, low: Row, high: Row) -> u64 {
  claim every k in 0..lanes {
    if @brackets(low[k], high[k]) { not has_bit(result, k) }
  }

  var clear: u64 = 0, rest = rows
  while rest != 0 {
    row = take_row(edit rest)
    next = @offsets.get(@offsets.partition_point(offset => offset < low[row])) else F32.infinity()
    if next > high[row] { clear |= u64(1) << row }
  }

  clear
}

// Scratch space, with an item for each triangle of the rows that are being sifted.
type Spans {
  low: [F32; block_size] = [0.0; block_size],
  high: [F32; block_size] = [0.0; block_size],
  cells: [u32; block_size] = [0; block_size],
  offsets: [u64; block_size] = [0; block_size],
}

// Returns, for each of these rows, a bit for each triangle whose box may touch a plane.
inline fn Sieve.sift_triangles(
  self,
  block: Boxes,
  margins: Row,
  rows: u64,
  edit spans: Spans,
) -> [u16; lanes] {
  claim @keeps(block, margins, rows, result)

  if @lowest == @highest { return @sift_by_level(block, margins, rows) }

  // As one loop, each row would wait for its cells to leave a vector and its offsets to enter one.
  @find_cells(block, margins, rows, edit spans)
  @load_offsets(rows, spans.cells, edit spans.offsets)
  prove every at in 0..block_size {
    if has_bit(rows, at / lanes) and @may_touch(block.of_triangles, at, margins[at / lanes]) {
      spans.may_hold(at)
    }
  } by {
    cell_may_hold(self, spans.low[at], spans.high[at])
  }

  spans.sift(rows)
}

// The same where all the planes round to one level.
inline fn Sieve.sift_by_level(self, block: Boxes, margins: Row, rows: u64) -> [u16; lanes] {
  proved require @lowest == @highest
  claim @keeps(block, margins, rows, result)

  var kept = [u16(0); lanes], rest = rows
  while rest != 0 {
    invariant every at in 0..block_size {
      if is_done(rows, rest, at) and @may_touch(block.of_triangles, at, margins[at / lanes]) {
        is_set(kept, at)
      }
    }

    row = take_row(edit rest)
    (low, high) = @span(block.of_triangles, row * lanes, [margins[row]; lanes])
    kept[row] = masks.bitmask_x16(k => (low[k] <= @lowest) & (@lowest <= high[k]))
  }

  kept
}

inline fn Sieve.find_cells(self, block: Boxes, margins: Row, rows: u64, edit spans: Spans) {
  claim every at in 0..block_size {
    if has_bit(rows, at / lanes) { @has_cell(block, margins, spans, at) }
  }

  var rest = rows
  while rest != 0 {
    invariant every at in 0..block_size {
      if is_done(rows, rest, at) { @has_cell(block, margins, spans, at) }
    }

    row = take_row(edit rest)
    (low, high) = @span(block.of_triangles, row * lanes, [margins[row]; lanes])
    for k in 0..lanes { spans.low[row * lanes + k] = low[k] }
    for k in 0..lanes { spans.high[row * lanes + k] = high[k] }
    for k in 0..lanes { spans.cells[row * lanes + k] = @cell_of(low[k]) }
  }
}

inline fn Sieve.load_offsets(
  self,
  rows: u64,
  cells: [u32; block_size],
  edit offsets: [u64; block_size],
) {
  claim every at in 0..block_size {
    if has_bit(rows, at / lanes) { @next_offsets.get(cells[at]) == offsets[at] }
  }

  var rest = rows
  while rest != 0 {
    invariant every at in 0..block_size {
      if is_done(rows, rest, at) { @next_offsets.get(cells[at]) == offsets[at] }
    }

    row = take_row(edit rest)
    for k in 0..lanes {
      offsets[row * lanes + k] = @next_offsets[cells[row * lanes + k]]
    }
  }
}

inline fn Spans.may_hold(self, at: Size) -> Bool {
  require at < block_size

  may_hold(@low[at], @high[at], @offsets[at])
}

inline fn Spans.sift(self, rows: u64) -> [u16; lanes] {
  claim every at in 0..block_size {
    if has_bit(rows, at / lanes) and @may_hold(at) { is_set(result, at) }
  }

  var kept = [u16(0); lanes], rest = rows
  while rest != 0 {
    invariant every at in 0..block_size {
      if is_done(rows, rest, at) and @may_hold(at) { is_set(kept, at) }
    }

    row = take_row(edit rest)
    kept[row] = masks.bitmask_x16(k => @may_hold(row * lanes + k))
  }

  kept
}

// Clears a mask's first bit that's set, and returns its place.
inline fn take_row(edit rows: u64) -> masks.Lane16 {
  claim every row in 0..lanes {
    has_bit(rows, row) == (row != result and has_bit(old rows, row))
  }

  first = masks.first_set_bit(rows)
  rows = masks.clear_first_set_bit(rows)
  first
}
