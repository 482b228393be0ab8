// Wraps all of a sprite's pieces in one close loop, its skin. That's what is left of the box around
// them once empty cells are carved off from the outside, as long as the rest holds together.
import ./carving { Carver }
import ./geometry { Point, Rectangle }
import ./grids { Grid }
import ./necks
import ./smoothing { smoothed }
import ./tallies { Tally }

// A large or ragged sprite is carved in cells of several pixels, to stay within these.
pub const most_cells_across = 256
const most_carved_corners = 2500

// Such cells could close a narrow gap, and hide the hollow behind it. So a sprite that has one is
// carved in single pixels up to this size, if its edge has at most so many corners a pixel across.
const most_pixels_across = 1024
const most_corners_a_pixel = 16

// Filling the smallest dents then leaves enough for any outline to follow.
const most_dents = 16

// There are many routes for necks, so their skins are rougher. Among many pieces, the two necks
// that a route places matter little.
const route_cells_across = 128
const route_dents = 4
const most_routed_pieces = 6

// Takes the hull of the visible pixels. Separate pieces get two skins. One has its necks across the
// narrowest gaps, and the other along the hull, where a neck can share an edge with both pieces.
pub fn around(tally: Tally, hull: [Point]) -> List<List<Point>> {
  box = geometry.bounding_box(hull)
  size = max(box.right - box.left, box.bottom - box.top)
  if most_cells_across < size <= most_pixels_across and has_narrow_gap(tally, box) {
    if skins_in(Grid(tally, box, size), hull, most_corners_a_pixel * size) is some(skins) {
      return skins
    }
  }

  var cells_across = min(size, most_cells_across)
  loop {
    if skins_in(Grid(tally, box, cells_across), hull, most_carved_corners) is some(skins) {
      return skins
    }

    cells_across /= 2
  }
}

// A skin for each route that necks could take between the largest pieces.
pub fn by_route(tally: Tally, hull: [Point]) -> List<List<Point>> {
  grid = Grid(tally, geometry.bounding_box(hull), route_cells_across)
  pieces = grid.pieces()
  if not (2 <= pieces.size <= most_routed_pieces) { return [] }

  carver = Carver(grid)
  var skins = List<List<Point>>()
  cells = Rectangle { left: 0, top: 0, right: grid.columns, bottom: grid.rows }
  for route in necks.routes(pieces) + necks.elbows(cells) {
    skins.push_unique(carver.carved(route))
  }

  skins.retain(skin => skin.size <= most_carved_corners)
  skins.map(skin => smoothed(skin.map(corner => grid.in_pixels(corner)), route_dents))
}

// Whether a row or a column has a gap that cells could close. One as wide as three cells is safe.
fn has_narrow_gap(tally: Tally, box: Rectangle) -> Bool {
  safe = 3 * most_pixels_across / most_cells_across
  var blanks_above = List.filled(box.right, safe)
  for y in box.top..box.bottom {
    var blanks_before = safe
    for x in box.left..box.right {
      if tally.count_in(Rectangle { left: x, top: y, right: x + 1, bottom: y + 1 }) == 0 {
        blanks_before += 1
        blanks_above[x] += 1
      } else if 0 < blanks_before < safe or 0 < blanks_above[x] < safe {
        return true
      } else {
        (blanks_before, blanks_above[x]) = (0, 0)
      }
    }
  }

  false
}

// It's none if a skin is too ragged.
fn skins_in(grid: Grid, hull: [Point], most_corners: Int) -> List<List<Point>>? {
  carver = Carver(grid)
  var skins: List<List<Point>> = [carver.carved([])]
  if skins[0] != grid.first_edge(grid.is_filled) {
    skins.push_unique(carver.carved(necks.along(hull.map(corner => grid.in_cells(corner)))))
  }

  if skins.any(skin => skin.size > most_corners) { return none }
  skins.map(skin => smoothed(skin.map(corner => grid.in_pixels(corner)), most_dents))
}
