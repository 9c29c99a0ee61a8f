// Slices a whole hull, given just the half where y is 0 or more.

part of hull

// The triangle at this place in a push has a corner with y below 0.
pub data NegativeY { triangle: Size }

// It's a type of its own because its pushes can be refused, and a Slicer's can't.
pub type HalfSlicer {
  whole: Slicer,
  // Which of some triangles are worth mirroring, and those with their images. The lists are only
  // kept so that a push needn't allocate.
  is_kept: List<Bool> = [],
  pairs: List<i32> = [],
}

// How many triangles are mirrored at a time, so that a large push is never copied as a whole.
const mirror_size = 2048

// Makes a slicer that adds each triangle's image in y = 0. The planes and waters aren't mirrored.
export fn HalfSlicer.new(planes: [Plane], waters: [Plane]) -> HalfSlicer
    fails ZeroNormal | ZeroWaterNormal {
  HalfSlicer { whole: Slicer.with_waters(planes, waters) }
}

// Takes triangles of nine coordinates each, and returns the outlines that they and their images
// close. If any corner has y below 0, it takes none of them, and pushing can go on.
export fn HalfSlicer.push_coordinates(edit self, coordinates: [i32]) -> List<Outline>
    fails NegativeY {
  require coordinates.size % 9 == 0

  if mirror.find_negative_y(coordinates) is some(triangle) { fail NegativeY { triangle } }

  var closed = List<Outline>(), done: Size = 0
  while 9 * done < coordinates.size {
    part = coordinates[9 * done..].first_items(9 * mirror_size)
    @add(part, edit closed)
    done += part.size / 9
  }

  closed.sorted_by(outline => @whole.ranks[outline.plane])
}

// Mirroring a triangle costs more than sifting it, so those that no plane touches on either side
// are dropped first.
fn HalfSlicer.add(edit self, coordinates: [i32], edit closed: List<Outline>) {
  sieve.sift_half(@whole.sieves, coordinates, edit @is_kept)
  mirror.add_images(coordinates, @is_kept, edit @pairs)
  @whole.add(@pairs, edit closed)
}

// Returns the whole hull's sections, as Slicer.report does.
export fn HalfSlicer.report(self) -> List<Section> { @whole.report() }

// Returns the whole hull's curves, as Slicer.curves does.
export fn HalfSlicer.curves(self) -> List<List<Curve>> { @whole.curves() }
