// Lemmas for seams.stet, and the terms that its loops' invariants are written in.

part of seams

// Whether a sliver was unfinished, and its group is still one of these.
spec fn is_still_in(sliver: Sliver, before: Seams, groups: Map<Int, Group>) -> Bool {
  before.counted(sliver) > 0 and before.group_of.get(sliver) is some(id) and groups.has(id)
}

spec fn has_left(sliver: Sliver, before: Seams, groups: Map<Int, Group>) -> Bool {
  before.counted(sliver) > 0 and not is_still_in(sliver, before, groups)
}

spec fn was_taken(group: Group, before: Seams, groups: Map<Int, Group>) -> Bool {
  every sliver, count in group.unfinished {
    count == before.counted(sliver) and has_left(sliver, before, groups)
  }
}

// Whether a group has the slivers of the last part, and of the first few, and only slivers of
// parts.
spec fn is_merged(
  whole: Group,
  parts: [(Int, Group)],
  done: Int,
  group_of: Map<Sliver, Int>,
  before: Map<Sliver, Int>,
) -> Bool {
  every sliver: Sliver {
    if whole.unfinished.get(sliver) is some(count) {
      any (_, group) in parts { group.unfinished.get(sliver) == count }
    } else {
      group_of.get(sliver) == before.get(sliver) and every at, (_, group) in parts {
        done <= at < parts.size - 1 or not group.unfinished.has(sliver)
      }
    }
  }
}

proof fn any_lap_counts_the_same(plane: Plane, ring: [Crossing], start: Int) {
  require start >= 0
  claim every sliver: Sliver {
    corners_in(plane, ring, start, start + ring.size, sliver)
      == corners_in(plane, ring, 0, ring.size, sliver)
  } by {
    if start > 0 and ring.size > 0 {
      any_lap_counts_the_same(plane, ring, start - 1)
      prove rounds_at(plane, ring, start - 1, sliver)
        == rounds_at(plane, ring, start - 1 + ring.size, sliver)
      prove corners_in(plane, ring, start, start + ring.size, sliver)
        == corners_in(plane, ring, start - 1, start - 1 + ring.size, sliver)
    }
  }
}

pub proof fn corners_are_the_rings(plane: Plane, ring: [Crossing], segments: [Segment]) {
  require cut.is_ring(segments), ring == segments.map(segment => segment.from)
  claim every sliver: Sliver {
    corners_in(plane, ring, 0, ring.size, sliver)
      == segments.count(segment => segment.rounds(sliver, plane))
  } by {
    prove every at in 0..ring.size {
      rounds_at(plane, ring, at, sliver) == segments[at].rounds(sliver, plane)
    }
  }
}

spec fn times_met(met: [(Int, Group)], crossing: Crossing) -> Int {
  met.sum(entry => times_in(entry.1.rings, crossing))
}

spec fn times_used(crossings: [Crossing], is_used: [Bool], crossing: Crossing) -> Int {
  require is_used.size == crossings.size
  claim if not is_used.has(true) { result == 0 }
  claim if not is_used.has(false) { result == crossings.count_of(crossing) }

  if crossings.is_empty() { return 0 }
  last = crossings.size - 1
  times_used(crossings[..last], is_used[..last], crossing)
    + Int(is_used[last] and crossings[last] == crossing)
}

proof fn one_more_used(crossings: [Crossing], is_used: [Bool], at: Size) {
  require is_used.size == crossings.size, at < is_used.size, not is_used[at]
  claim every one: Crossing {
    times_used(crossings, is_used.with_item_at(at, true), one)
      == times_used(crossings, is_used, one) + Int(crossings[at] == one)
  }

  last = crossings.size - 1
  if at < last { one_more_used(crossings[..last], is_used[..last], at) }
}
