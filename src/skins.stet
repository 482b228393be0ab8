// Wraps all of a sprite's pieces in one close loop, its skin. That's the box around them, carved
// down to the pieces and the necks between them, and then smoothed.
import ./carving { Carver }
import ./geometry { Point, Rectangle }
import ./grids { Grid }
import ./necks { Neck }
import ./resolutions { Resolution }
import ./smoothing { smoothed }
import ./tallies { Tally }

// Smoothing leaves this many dents, which is enough for any outline to follow.
const close_dents = 16

// The first skin has any necks across the narrowest gaps. A second has them along the hull, where a
// neck can share an edge with both pieces, and it's left out if that carves the same cells.
pub data Wrapping { skins: List<List<Point>> }

// Pieces count as separate if there's a choice of where to join them.
pub fn Wrapping.has_separate_pieces(self) -> Bool { @skins.size > 1 }

// Takes the hull of the visible pixels.
pub fn around(tally: Tally, hull: [Point]) -> Wrapping {
  box = geometry.bounding_box(hull)
  for resolution in resolutions.to_try(tally, box) {
    grid = Grid(tally, box, resolution.cells_across)
    var carvings = Carvings(grid, resolution)
    if not carvings.add([]) { continue }

    has_necks = carvings.edges[0] != grid.first_edge(grid.is_filled)
    along_hull = necks.along(hull.map(corner => grid.in_cells(corner)))
    if has_necks and not carvings.add(along_hull) { continue }
    return Wrapping { skins: carvings.skins(close_dents) }
  }

  panic("a single cell isn't ragged")
}

// There are many routes for necks, so their skins are rougher.
const rough = Resolution { cells_across: 128 }
const rough_dents = 4

// Among more pieces than this, the two necks that a route places matter little.
const most_routed_pieces = 6

// A skin for each route that necks could take between the largest pieces, unless it's too ragged.
pub fn by_route(tally: Tally, hull: [Point]) -> List<List<Point>> {
  grid = Grid(tally, geometry.bounding_box(hull), rough.cells_across)
  pieces = grid.pieces()
  if not (2 <= pieces.size <= most_routed_pieces) { return [] }

  var carvings = Carvings(grid, rough)
  cells = Rectangle { left: 0, top: 0, right: grid.columns, bottom: grid.rows }
  for route in necks.routes(pieces) + necks.elbows(cells) { _ = carvings.add(route) }
  carvings.skins(rough_dents)
}

// The different edges, in cells, that carving one grid has left.
type Carvings { carver: Carver, ragged_above: Size, edges: List<List<Point>> = [] }

fn Carvings.new(grid: Grid, resolution: Resolution) -> Carvings {
  Carvings { carver: Carver(grid), ragged_above: resolution.ragged_above }
}

// Carves with necks along the route. If the edge is too ragged, it drops that and returns false.
fn Carvings.add(edit self, route: [Neck]) -> Bool {
  edge = @carver.carved(route)
  if edge.size > @ragged_above { return false }
  @edges.push_unique(edge)
  true
}

fn Carvings.skins(self, dents: Size) -> List<List<Point>> {
  @edges.map(edge => smoothed(edge.map(corner => @carver.grid.in_pixels(corner)), dents))
}
