// Finds tight outlines that may turn inward. It tightens the best tours around the sprite's
// skins, and then tries the best for each number of corners with a corner more or less.
import ./annealing { Annealer }
import ./edges
import ./geometry { Point, Rectangle }
import ./masks { Mask }
import ./outlines { Outline }
import ./resolutions
import ./silhouettes { Silhouette }
import ./skins
import ./tallies { Tally }
import ./tours { most_corners }

// Games can afford this many corners, so most of the time goes to them.
const few_corners = 12

// A start's necks are thick, so the smallest start isn't always the one that ends up smallest.
const rival_count = 4

// On a sprite of up to this many pixels, the best outline hangs on how it meets the grid.
const tiny_area = 400

// How often each corner is moved, in an outline with few and with more. On a tiny sprite a corner
// has few places to go. The skin of a large one may be coarse, so its corners have farther to go.
table Scale | moves_for_few: Size | moves_for_more: Size {
  tiny      | 80                  | 20
  medium    | 200                 | 20
  large     | 200                 | 100
}

fn scale_of(mask: Mask) -> Scale {
  if max(mask.width, mask.rows.size) > resolutions.most_cells_across { return :large }
  if mask.width * mask.rows.size <= tiny_area { :tiny } else { :medium }
}

// Returns the smallest outline that it finds for each number of corners from four on. It's given
// the sprite's convex ones.
pub fn candidates(mask: Mask, silhouette: Silhouette, convex: [Outline]) -> List<Outline> {
  top = mask.rows.find_where(row => row.has(true)) else return []
  left = mask.rows[top].find(true) else panic("the row has a visible pixel")
  edge = edges.traced(Point { x: left, y: top }, (x, y) => mask.rows.get(y)?.get(x) == true)

  tally = Tally(mask)
  var search = Search { annealer: Annealer(tally), scale: scale_of(mask) }
  if edge.size <= most_corners and tally.allows(edge) {
    search.record(edge)
    search.useful_corners = edge.size
  }

  (hull, bounds) = (silhouette.hull(), silhouette.rectangle())
  wrappings = skins.around(tally, hull)
  for skin in wrappings { search.tighten_best(starts_around(skin, bounds, tally)) }

  // Moving corners seldom carries a neck around a piece, so each route needs a start of its own.
  // A tiny sprite would gain too little for the time.
  if wrappings.size > 1 and search.scale != :tiny {
    search.tighten_best(
      skins.by_route(tally, hull).flat_map(skin => starts_around(skin, bounds, tally))
    )
  }

  for outline in convex {
    if outline.corners.size <= 4 { search.record(outline.corners) }
  }

  // Tours can't move a neck, so separate pieces take more trying.
  search.vary(few_corners, rounds: if wrappings.size > 1 { 4 } else { 2 })

  // Tours are a poor guide to a tiny sprite's simplest outlines, which are quick to vary.
  if search.scale == :tiny { search.vary(5, rounds: 10) }

  for size in reverse few_corners + 2..most_corners + 1 { search.remove_corner(size) }
  for size in few_corners..most_corners { search.add_corner(size) }
  search.smallest_by_corners.values().filter(outline => outline.corners.size >= 4)
}

// The smallest outline that it finds around the skin, for each number of corners in rising order.
fn starts_around(skin: [Point], bounds: Rectangle, tally: Tally) -> List<List<Point>> {
  found = tours.around(skin, bounds)
  allowed = smallest_allowed(found, tally)
  if found.all(tour => allowed.any(other => is_about_as_good(other, tour))) { return allowed }
  smallest_allowed(allowed + whittled(skin, tally), tally)
}

// Tightening makes up for a tenth more area.
fn is_about_as_good(corners: [Point], rival: [Point]) -> Bool {
  corners.size == rival.size and 10 * geometry.area(corners) <= 11 * geometry.area(rival)
}

fn smallest_allowed(found: [List<Point>], tally: Tally) -> List<List<Point>> {
  var smallest = List<List<Point>>()
  for corners in found.sorted_by(each => (each.size, geometry.area(each))) {
    if smallest.last()?.size != corners.size and tally.allows(corners) { smallest.push(corners) }
  }

  smallest
}

// What's left of a skin as it loses its cheapest corners. That's looser than a tour, but it never
// touches itself, as every tour through a narrow gap may.
fn whittled(skin: [Point], tally: Tally) -> List<List<Point>> {
  var annealer = Annealer(tally), corners = copy skin, found = List<List<Point>>()
  while corners.size >= 4 {
    if corners.size <= most_corners { found.push(corners) }
    corners = annealer.with_corner_less(corners) else break
  }

  found
}

type Search {
  annealer: Annealer,
  scale: Scale,
  useful_corners: Size = most_corners,  // no outline is smaller than the pixels' own edge
  smallest_by_corners: Map<Int, Outline> = Map(),
}

// Tightens the smallest starts for each number of corners.
fn Search.tighten_best(edit self, take starts: List<List<Point>>) {
  starts.sort_by(corners => (corners.size, geometry.area(corners)))
  for rivals in starts.chunks_by(corners => corners.size) {
    if rivals[0].size > @useful_corners { break }
    count = if rivals[0].size <= few_corners { rival_count } else { 1 }
    for corners in rivals.first_items(count) { @tighten(corners) }
  }
}

// Tries to better each outline of up to `most` corners, from those with one more and one less.
fn Search.vary(edit self, most: Size, rounds: Size) {
  for _ in 0..rounds {
    for size in 3..most + 1 { @add_corner(size) }
    for size in reverse 5..most + 2 { @remove_corner(size) }
  }
}

fn Search.add_corner(edit self, size: Size) {
  if size >= @useful_corners { return }
  outline = @smallest_by_corners.get(size) else return
  @tighten(@annealer.with_corner_more(outline.corners) else return)
}

fn Search.remove_corner(edit self, size: Size) {
  outline = @smallest_by_corners.get(size) else return
  @tighten(@annealer.with_corner_less(outline.corners) else return)
}

fn Search.tighten(edit self, take corners: List<Point>) {
  moves = if corners.size <= few_corners { @scale.moves_for_few } else { @scale.moves_for_more }
  @record(@annealer.tightened(corners, moves))
}

// In a tie, a convex outline wins.
fn Search.record(edit self, corners: [Point]) {
  first = corners.find_min_by(corner => (corner.y, corner.x)) else panic("an outline has corners")
  outline = Outline(corners[first..] + corners[..first])
  if @smallest_by_corners.get(corners.size) is some(rival)
      and (rival.area, has_dent(rival.corners)) <= (outline.area, has_dent(corners)) {
    return
  }

  @smallest_by_corners[corners.size] = outline
}

fn has_dent(corners: [Point]) -> Bool { geometry.convex_hull(corners).size < corners.size }
