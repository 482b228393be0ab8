// Finds a tight outline of a sprite for each number of corners. It starts from the convex hull, and
// keeps making the removals that add the least area. Then it tries other outlines with few
// corners, which those removals can miss.
import ./boxes
import ./extensions { Gap }
import ./geometry { HalfPixels, Point, Rectangle }
import ./hulls { Hull }
import ./refinements
import ./silhouettes { Silhouette }

// The last removals add the most area, and the cheapest is often a dead end: a disc becomes a
// hexagon whose edges all meet outside its rectangle. So once an outline is down to `beam_corners`,
// the search follows the best `beam_width` removals, and not just one.
const beam_corners = 16
const beam_width = 64

pub type Outline { pub readonly corners: List<Point>, pub readonly area: HalfPixels }
  claim @area == geometry.enclosed_area(@corners)

pub fn Outline.new(take corners: List<Point>) -> Outline {
  claim result.corners == old corners

  Outline { area: geometry.area(corners), corners }
}

pub spec fn is_improving(outlines: [Outline]) -> Bool {
  every later in 0..outlines.size {
    every earlier in 0..later {
      outlines[earlier].corners.size < outlines[later].corners.size
        and outlines[earlier].area > outlines[later].area
    }
  }
}

pub spec fn has_one_within(outlines: [Outline], corners: Int, area: Int) -> Bool {
  any outline in outlines { outline.corners.size <= corners and outline.area <= area }
}

// Returns outlines with ever more corners and ever less area. The first has three or four corners.
pub fn candidates(silhouette: Silhouette) -> List<Outline> {
  claim is_improving(result)

  // There's always one that's no worse than the plain rectangle.
  claim has_one_within(result, 4, 2 * silhouette.width * silhouette.rows.size)

  // Nothing that extending edges finds is given up for a worse outline.
  claim every outline in by_extending(silhouette) {
    has_one_within(result, outline.corners.size, outline.area)
  }

  extended = by_extending(silhouette)
  hull = silhouette.hull()
  if hull.is_empty() { return extended }

  var search = Search { bounds: silhouette.rectangle() }
  for at, outline in extended {
    invariant every i in 0..at { search.matches(extended[i]) }

    search.record(outline)
  }

  starts = extended.map(outline => outline.corners) + boxes.cut_boxes(hull)
  for corners in refinements.refined(starts, Hull(hull), search.bounds) {
    invariant every outline in extended { search.matches(outline) }

    search.record(Outline(corners))
  }

  search.improving_outlines()
}

// The candidates, along with each of the others that's smaller than all that have no more corners.
pub fn with_others(found: [Outline], others: [Outline], bounds: Rectangle) -> List<Outline> {
  claim is_improving(result)
  claim every outline in found { has_one_within(result, outline.corners.size, outline.area) }
  claim every outline in others { has_one_within(result, outline.corners.size, outline.area) }
  claim every outline in result { is_among_or_beats(found, outline) }

  var search = Search { bounds }
  for at, outline in found {
    invariant every i in 0..at { search.matches(found[i]) }

    search.record(outline)
  }

  for at, outline in others {
    invariant every each in found { search.matches(each) }
    invariant every i in 0..at { search.matches(others[i]) }
    invariant every _, kept in search.smallest_by_corners {
      found.has(kept) or every rival in found {
        rival.corners.size != kept.corners.size or rival.area > kept.area
      }
    }

    search.record(outline)
  }

  search.improving_outlines()
}

pub spec fn is_among_or_beats(found: [Outline], outline: Outline) -> Bool {
  found.has(outline) or not has_one_within(found, outline.corners.size, outline.area)
}

// The candidates that come from trimming the margin and from extending the hull's edges.
pub fn by_extending(silhouette: Silhouette) -> List<Outline> {
  claim is_improving(result)
  claim has_one_within(result, 4, 2 * silhouette.width * silhouette.rows.size)

  hull = silhouette.hull()
  bounds = silhouette.rectangle()
  if hull.is_empty() { return [Outline(bounds.corners())] }

  var search = Search { bounds }

  // The bounding box is never larger, but with the plain rectangle here that needs no proof.
  search.record(Outline(bounds.corners()))
  search.record(Outline(geometry.bounding_box(hull).corners()))

  var beam: List<Outline> = [Outline(hull)]
  while not beam.is_empty() {
    invariant search.smallest_by_corners.get(4) is some(best)
      and best.area <= 2 * silhouette.width * silhouette.rows.size

    for outline in beam { search.record(outline) }
    beam = search.reduced(beam)
  }

  search.improving_outlines()
}

type Search {
  bounds: Rectangle,
  smallest_by_corners: Map<Int, Outline> = Map(),

  // Finding an apex visits every row, and a removal leaves most gaps as they were.
  apexes: Map<Gap, Point?> = Map(),
}
  claim every count, outline in @smallest_by_corners { outline.corners.size == count }

// It has an outline with as many corners, and no more area.
spec fn Search.matches(self, outline: Outline) -> Bool {
  @smallest_by_corners.get(outline.corners.size) is some(best) and best.area <= outline.area
}

// A way to remove a corner from `beam[parent]`, and the area that the outline would then have.
data Removal { parent: Size, apex: Point, area: HalfPixels }

// The smallest outlines that one removal makes from those in the beam.
fn Search.reduced(edit self, beam: [Outline]) -> List<Outline> {
  width = if beam[0].corners.size <= beam_corners { beam_width } else { 1 }
  var removals = @removals(beam), reduced = List<Outline>()
  removals.sort_by_int(removal => removal.area)
  for removal in removals {
    outline = Outline(extensions.extended_to(beam[removal.parent].corners, removal.apex))
    if outline.area != removal.area { panic("a tracked area is wrong") }
    reduced.push_unique(outline)
    if reduced.size == width { break }
  }

  reduced
}

fn Search.removals(edit self, beam: [Outline]) -> List<Removal> {
  bounds = @bounds
  var removals = List<Removal>()
  for parent, outline in beam {
    for edge in 0..outline.corners.size {
      gap = extensions.gap_at(outline.corners, edge)
      apex = @apexes.get_or_insert_by(gap, () => gap.apex(bounds)) else continue
      area = outline.area + extensions.added_area(outline.corners, edge, apex)
      removals.push(Removal { parent, apex, area })
    }
  }

  removals
}

fn Search.record(edit self, outline: Outline) {
  count = outline.corners.size
  if @smallest_by_corners.get(count) is some(rival) and rival.area <= outline.area { return }
  @smallest_by_corners[count] = outline
}

fn Search.improving_outlines(self) -> List<Outline> {
  claim is_improving(result)
  claim every count, outline in @smallest_by_corners { has_one_within(result, count, outline.area) }
  claim every outline in result { @smallest_by_corners.get(outline.corners.size) == outline }

  found = @smallest_by_corners.values().sorted_by(outline => outline.corners.size)
  var improving = List<Outline>()
  for at, outline in found {
    invariant every kept in improving {
      every i in at..found.size { kept.corners.size < found[i].corners.size }
    }

    invariant every i in 0..at {
      has_one_within(improving, found[i].corners.size, found[i].area)
    }

    if improving.last() is some(simpler) and simpler.area <= outline.area { continue }
    improving.push(outline)
  }

  improving
}
