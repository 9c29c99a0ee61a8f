// Slices a whole hull, given just the half where y is 0 or more.

part of hull

// The triangle at this place in a push has a corner with y below 0.
pub data NegativeY { triangle: Size }

// It's a type of its own because its pushes can be refused, and a Slicer's can't.
pub type HalfSlicer {
  whole: Slicer,
  // Which of some triangles are worth mirroring, and those with their images. The lists are only
  // kept so that a push needn't allocate.
  is_kept: List<Bool> = [],
  pairs: List<i32> = [],
  // This is only for the claims, and isn't stored. It's all that the pushes have taken.
  half: ProofOnly<List<Triangle>> = proof_only([]),
}
  // **A half is its whole hull,** so all that's claimed of a Slicer's mesh holds of that.
  claim @whole.mesh == with_images(@half)
  claim @half.all(is_in_half)

// How many triangles are mirrored at a time, so that a large push is never copied as a whole.
const mirror_size = 2048

// Makes a slicer that adds each triangle's image in y = 0. The planes and waters aren't mirrored. A
// triangle that lies in y = 0 is left out, whether it's part of a wall or of a fin of no thickness.
export fn HalfSlicer.new(planes: [Plane], waters: [Plane]) -> HalfSlicer
    fails ZeroNormal | ZeroWaterNormal {
  claim fails == (planes + waters).any(plane => plane.normal == Normal { x: 0, y: 0, z: 0 })
  claim if succeeds {
    result.whole.planes == planes and result.whole.waters == waters and result.half.is_empty()
  }

  HalfSlicer { whole: Slicer.with_waters(planes, waters) }
}

// Takes triangles of nine coordinates each, and returns the outlines that they and their images
// close. If any corner has y below 0, it takes none of them, and pushing can go on.
export fn HalfSlicer.push_coordinates(edit self, coordinates: [i32]) -> List<Outline>
    fails NegativeY {
  spec triangles = triangles_in(coordinates)

  require coordinates.size % 9 == 0
  claim @whole.planes == old @whole.planes and @whole.waters == old @whole.waters

  // **A refusal** names the first triangle that isn't in the half, and changes nothing.
  claim match triangles.find_where(triangle => not is_in_half(triangle)) {
    some(first) => fails NegativeY { triangle } and triangle == first and identical(self, old self)
    none => succeeds and @half == old @half + triangles
  }

  claim if succeeds {
    have_handed(@whole.builders, old @whole.builders, result, [])
  }

  if mirror.find_negative_y(coordinates) is some(triangle) { fail NegativeY { triangle } }

  var closed = List<Outline>(), done: Size = 0
  while 9 * done < coordinates.size {
    invariant done <= triangles.size and @half == old @half + triangles[..done]

    part = coordinates[9 * done..].first_items(9 * mirror_size)
    proof rules.triangles_in_part(coordinates, done, done + part.size / 9)
    @add(part, edit closed)
    done += part.size / 9
  }

  closed.sorted_by(outline => @whole.ranks[outline.plane])
}

// Mirroring a triangle costs more than sifting it, so those that no plane touches on either side
// are dropped first.
fn HalfSlicer.add(edit self, coordinates: [i32], edit closed: List<Outline>) {
  spec triangles = triangles_in(coordinates)

  proved require coordinates.size % 9 == 0 and triangles.all(is_in_half)
  claim @whole.planes == old @whole.planes and @whole.waters == old @whole.waters
  claim @half == old @half + triangles
  claim have_handed(@whole.builders, old @whole.builders, closed, old closed)

  sieve.sift_half(@whole.sieves, coordinates, edit @is_kept)
  mirror.add_images(coordinates, @is_kept, edit @pairs)
  @whole.add(@pairs, edit closed)

  // What was dropped adds no segment, so the slicer is as if it had taken that too.
  proof dropping_loses_nothing(@whole, triangles, @is_kept)
  @half = proof_only(@half + triangles)
  @whole.mesh = proof_only(with_images(@half))
}

// Returns the whole hull's sections, as Slicer.report does.
export fn HalfSlicer.report(self) -> List<Section> {
  claim identical(result, @whole.report())

  @whole.report()
}

// Returns the whole hull's curves, as Slicer.curves does.
export fn HalfSlicer.curves(self) -> List<List<Curve>> {
  claim identical(result, @whole.curves())

  @whole.curves()
}
