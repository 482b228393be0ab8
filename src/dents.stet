// Finds tight outlines that may turn inward. It tightens the best tours around the sprite's
// skins, and then tries the best for each number of corners with a corner more or less.
import ./annealing { Annealer }
import ./edges
import ./efforts { Effort, few_corners, simplest_corners }
import ./geometry { Point, Rectangle }
import ./masks { Mask }
import ./outlines { Outline }
import ./silhouettes { Silhouette }
import ./skins
import ./tallies { Tally }
import ./tours { most_dented_corners }

// A start's necks are thick, so the smallest start isn't always the one that ends up smallest.
const rival_count = 4

// Returns the smallest outline that it finds for each number of corners from four on. It's given
// the sprite's convex ones.
pub fn candidates(mask: Mask, silhouette: Silhouette, convex: [Outline]) -> List<Outline> {
  edge = first_edge(mask) else return []
  (tally, hull, bounds) = (Tally(mask), silhouette.hull(), silhouette.rectangle())
  wrapping = skins.around(tally, hull)
  effort = efforts.for_sprite(mask, wrapping.has_separate_pieces())

  var search = Search { annealer: Annealer(tally), effort }
  if edge.size <= most_dented_corners and tally.allows(edge) { search.record_exact(edge) }
  for skin in wrapping.skins { search.tighten_best(starts_around(skin, bounds, tally)) }
  if effort.tries_routes {
    routed = skins.by_route(tally, hull)
    search.tighten_best(routed.flat_map(skin => starts_around(skin, bounds, tally)))
  }

  for outline in convex {
    if outline.corners.size <= 4 { search.record(outline.corners) }
  }

  search.vary(few_corners, effort.rounds)
  search.vary(simplest_corners, effort.simplest_rounds)
  search.vary_the_rest()
  search.smallest_by_corners.values().filter(outline => outline.corners.size >= 4)
}

// The edge of the piece that has the first visible pixel. It's none if the sprite is blank.
fn first_edge(mask: Mask) -> List<Point>? {
  top = try mask.rows.find_where(row => row.has(true))
  left = mask.rows[top].find(true) else panic("the row has a visible pixel")
  edges.traced(Point { x: left, y: top }, (x, y) => mask.rows.get(y)?.get(x) == true)
}

// The smallest outline that it finds around the skin, for each number of corners in rising order.
fn starts_around(skin: [Point], bounds: Rectangle, tally: Tally) -> List<List<Point>> {
  found = tours.around(skin, bounds)
  allowed = smallest_allowed(found, tally)
  if found.all(tour => allowed.any(other => is_about_as_good(other, tour))) { return allowed }
  smallest_allowed(allowed + whittled(skin, tally), tally)
}

// Tightening makes up for a tenth more area.
fn is_about_as_good(corners: [Point], rival: [Point]) -> Bool {
  corners.size == rival.size and 10 * geometry.area(corners) <= 11 * geometry.area(rival)
}

fn smallest_allowed(found: [List<Point>], tally: Tally) -> List<List<Point>> {
  var smallest = List<List<Point>>()
  for corners in found.sorted_by(each => (each.size, geometry.area(each))) {
    if smallest.last()?.size != corners.size and tally.allows(corners) { smallest.push(corners) }
  }

  smallest
}

// What's left of a skin as it loses its cheapest corners. That's looser than a tour, but it never
// touches itself, as every tour through a narrow gap may.
fn whittled(skin: [Point], tally: Tally) -> List<List<Point>> {
  var annealer = Annealer(tally), corners = copy skin, found = List<List<Point>>()
  while corners.size >= 4 {
    if corners.size <= most_dented_corners { found.push(corners) }
    corners = annealer.with_corner_less(corners) else break
  }

  found
}

type Search {
  annealer: Annealer,
  effort: Effort,
  useful_corners: Size = most_dented_corners,
  smallest_by_corners: Map<Int, Outline> = Map(),
}

// Takes the pixels' own edge. No outline is smaller, so more corners than it has are no use.
fn Search.record_exact(edit self, edge: [Point]) {
  @record(edge)
  @useful_corners = edge.size
}

// Tightens the smallest starts for each number of corners.
fn Search.tighten_best(edit self, take starts: List<List<Point>>) {
  starts.sort_by(corners => (corners.size, geometry.area(corners)))
  for rivals in starts.chunks_by(corners => corners.size) {
    if rivals[0].size > @useful_corners { break }
    count = if rivals[0].size <= few_corners { rival_count } else { 1 }
    for corners in rivals.first_items(count) { @tighten(corners) }
  }
}

// Tries to better each outline of up to `most` corners, from those with one more and one less.
fn Search.vary(edit self, most: Size, rounds: Size) {
  for _ in 0..rounds {
    for size in 3..most + 1 { @add_corner(size) }
    for size in reverse 5..most + 2 { @remove_corner(size) }
  }
}

// The outlines with more than a few corners get one pass down and one up.
fn Search.vary_the_rest(edit self) {
  for size in reverse few_corners + 2..most_dented_corners + 1 { @remove_corner(size) }
  for size in few_corners..most_dented_corners { @add_corner(size) }
}

fn Search.add_corner(edit self, size: Size) {
  if size >= @useful_corners { return }
  outline = @smallest_by_corners.get(size) else return
  @tighten(@annealer.with_corner_more(outline.corners) else return)
}

fn Search.remove_corner(edit self, size: Size) {
  outline = @smallest_by_corners.get(size) else return
  @tighten(@annealer.with_corner_less(outline.corners) else return)
}

fn Search.tighten(edit self, corners: [Point]) {
  moves = if corners.size <= few_corners { @effort.moves_for_few } else { @effort.moves_for_more }
  @record(@annealer.tightened(corners, moves))
}

// In a tie, a convex outline wins.
fn Search.record(edit self, corners: [Point]) {
  first = corners.find_min_by(corner => (corner.y, corner.x)) else panic("an outline has corners")
  outline = Outline(corners[first..] + corners[..first])
  if @smallest_by_corners.get(corners.size) is some(rival)
      and (rival.area, has_dent(rival.corners)) <= (outline.area, has_dent(corners)) {
    return
  }

  @smallest_by_corners[corners.size] = outline
}

fn has_dent(corners: [Point]) -> Bool { geometry.convex_hull(corners).size < corners.size }
