// Finds a tight outline of a sprite for each number of corners. It starts from the convex hull, and
// keeps making the removal that adds the least area.
import ./extensions { Gap }
import ./geometry { HalfPixels, Point, Rectangle, corner_at }
import ./silhouettes { Silhouette }

pub data Outline { corners: List<Point>, area: HalfPixels }

pub fn Outline.new(take corners: List<Point>) -> Outline {
  Outline { area: geometry.area(corners), corners }
}

// Returns outlines with ever more corners and ever less area. The first has three or four corners.
pub fn candidates(silhouette: Silhouette) -> List<Outline> {
  hull = silhouette.hull()
  bounds = silhouette.rectangle()
  if hull.is_empty() { return [Outline(bounds.corners())] }

  var search = Search { bounds, box: geometry.bounding_box(hull) }
  search.record(Outline(search.box.corners()))
  search.reduce(Outline(hull), [])
  search.improving_outlines()
}

type Side = left | top | right | bottom

data Removal { edge: Int, apex: Point, added_area: HalfPixels }

type Search {
  bounds: Rectangle,  // the sprite's rectangle
  box: Rectangle,     // the bounding box of its visible pixels
  smallest_by_corners: Map<Int, Outline> = Map(),

  // Finding an apex visits every row, and a removal leaves most gaps as they were.
  apexes: Map<Gap, Point?> = Map(),
}

// Removes corners until no more can go, and leaves any edges on the `kept` sides of the box.
//
// Dropping an edge that lies on the box is often cheap now and a dead end later. A disc becomes a
// hexagon whose edges all meet outside the rectangle. So each of the four is tried both ways.
fn Search.reduce(edit self, take start: Outline, take kept: List<Side>) {
  var outline = start
  loop {
    @record(outline)
    removal = @cheapest_removal(outline.corners, kept) else return
    reduced = Outline {
      corners: extensions.extended_to(outline.corners, removal.apex),
      area: outline.area + removal.added_area,
    }

    if side_along(@box, outline.corners, removal.edge) is some(side) {
      @reduce(reduced, copy kept)
      kept.push(side)
    } else {
      outline = reduced
    }
  }
}

fn Search.cheapest_removal(edit self, corners: [Point], kept: [Side]) -> Removal? {
  bounds = @bounds
  var cheapest: Removal? = none
  for edge in 0..corners.size {
    if side_along(@box, corners, edge) is some(side) and kept.has(side) { continue }

    gap = extensions.gap_at(corners, edge)
    apex = @apexes.get_or_insert_by(gap, () => gap.apex(bounds)) else continue
    added_area = extensions.added_area(corners, edge, apex)
    if cheapest is some(rival) and rival.added_area <= added_area { continue }
    cheapest = Removal { edge, apex, added_area }
  }

  cheapest
}

fn side_along(box: Rectangle, corners: [Point], edge: Int) -> Side? {
  (a, b) = (corners[edge], corner_at(corners, edge + 1))
  if a.x == box.left and b.x == box.left { return :left }
  if a.y == box.top and b.y == box.top { return :top }
  if a.x == box.right and b.x == box.right { return :right }
  if a.y == box.bottom and b.y == box.bottom { return :bottom }
  none
}

fn Search.record(edit self, outline: Outline) {
  count = outline.corners.size
  if @smallest_by_corners.get(count) is some(rival) and rival.area <= outline.area { return }
  @smallest_by_corners[count] = outline
}

fn Search.improving_outlines(self) -> List<Outline> {
  var improving = List<Outline>()
  for outline in @smallest_by_corners.values().sorted_by(found => found.corners.size) {
    if improving.last() is some(simpler) and simpler.area <= outline.area { continue }
    improving.push(outline)
  }

  improving
}
