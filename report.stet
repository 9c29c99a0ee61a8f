// Describes one plane as it stands: its section, with the figures for each water, and its curves.
// All of this only reads the plane's builder.

import ./builder { Builder }
import ./ends { Tip }
import ./geometry { Crossing }
import ./graze { is_open_graze }
import ./immersion { immerse }
import ./measures { Immersed }
import ./outline { points_of, points_on }
import ./rules
import ./section { Curve, LooseEnd, Section }
import ./unfinished { Unfinished }
import ./water { Water }

pub fn section_of(builder: Builder) -> Section {
  claim result.plane == builder.rings.finished.index
  claim result.outline_count == builder.rings.finished.outline_count
  claim (result.area is none) == (result.loose_ends.size > 0)
  claim result.has_figures_for(builder.rings.finished.waters, builder.plane)
  claim every edge: Crossing {
    every tip: Tip {
      result.tips_at(edge, tip) == tip.count_in(builder.surplus(edge))
    }
  }

  loose_ends = loose_ends_of(builder)
  if loose_ends.is_empty() and not builder.rings.seams.is_empty() {
    panic("a seam only waits for a chain that's open")
  }

  finished = builder.rings.finished
  area = if loose_ends.is_empty() { some(finished.area.value()) } else { none }
  immersed = figures_of(builder, loose_ends)
  Section {
    plane: finished.index,
    area,
    outline_count: finished.outline_count,
    loose_ends,
    immersed,
  }
}

fn loose_ends_of(builder: Builder) -> List<LooseEnd> {
  claim every edge: Crossing {
    every tip: Tip {
      result.count(end => end.edge == edge and end.tip == tip)
        == tip.count_in(builder.surplus(edge))
    }
  }

  var tips = builder.tips()
  tips.sort_by(((edge, _)) => edge)
  tips.map(((edge, tip)) => LooseEnd { position: builder.plane.position_of(edge), edge, tip })
}

// Returns the figures for each water, or none if a loose end is under it.
fn figures_of(builder: Builder, loose_ends: [LooseEnd]) -> List<Immersed?> {
  claim result.size == builder.rings.finished.waters.size
  claim every at, water in builder.rings.finished.waters {
    (result[at] is none) == any end in loose_ends { rules.is_under(builder.plane, water, end.edge) }
  }

  plane = builder.plane
  waters = builder.rings.finished.waters
  leaks = waters.map(surface => loose_ends.any(end => Water { plane, surface }.covers(end.edge)))
  var totals = copy builder.rings.finished.immersed
  if leaks.has(false) {
    Unfinished { open, waiting } = unfinished_of(builder)
    for ring in waiting { immerse(plane, ring, waters, edit totals) }
    for chain in open {
      if not is_open_graze(plane, chain) { immerse(plane, chain, waters, edit totals) }
    }
  }

  List.filled_by(leaks.size, at => if leaks[at] { none } else { some(totals[at].figures(plane)) })
}

pub fn curves_of(builder: Builder) -> List<Curve> {
  claim if builder.keeps_nothing() { result.is_empty() }

  Unfinished { open, waiting } = unfinished_of(builder)
  drawn = open.map(chain => points_on(builder.plane, chain))
    + waiting
      .map(ring => points_of(builder.plane, ring))
      .sorted()
      .map(points => points + [points[0]])
  drawn.map(points => Curve { points })
}

fn unfinished_of(builder: Builder) -> Unfinished {
  claim if builder.keeps_nothing() { result.open.is_empty() and result.waiting.is_empty() }

  Unfinished.new(builder.plane, builder.open_chains(), builder.rings.seams)
}
