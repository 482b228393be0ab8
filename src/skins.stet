// Wraps all of a sprite's pieces in one close loop, its skin. That's what is left of the box around
// them once empty cells are carved off from the outside, as long as the rest holds together.
import ./edges
import ./geometry { Point, Rectangle }
import ./necks { Neck }
import ./smoothing { smoothed }
import ./tallies { Tally }

// A large or ragged sprite is carved in cells of several pixels, to stay within these.
pub const most_cells_across = 256
const most_carved_corners = 2500

// Such cells could close a narrow gap, and hide the hollow behind it. So a sprite that has one is
// carved in single pixels up to this size, if its edge has at most so many corners a pixel across.
const most_pixels_across = 1024
const most_corners_a_pixel = 16

// Filling the smallest dents then leaves enough for any outline to follow.
const most_dents = 16

// There are many routes for necks, so their skins are rougher. Among many pieces, the two necks
// that a route places matter little.
const route_cells_across = 128
const route_dents = 4
const most_routed_pieces = 6

// Takes the hull of the visible pixels. Separate pieces get two skins. One has its necks across the
// narrowest gaps, and the other along the hull, where a neck can share an edge with both pieces.
pub fn around(tally: Tally, hull: [Point]) -> List<List<Point>> {
  box = geometry.bounding_box(hull)
  size = max(box.right - box.left, box.bottom - box.top)
  if most_cells_across < size <= most_pixels_across and has_narrow_gap(tally, box) {
    if Grid(tally, box, size).skins(hull, most_corners_a_pixel * size) is some(skins) {
      return skins
    }
  }

  var cells_across = min(size, most_cells_across)
  loop {
    if Grid(tally, box, cells_across).skins(hull, most_carved_corners) is some(skins) {
      return skins
    }

    cells_across /= 2
  }
}

// A skin for each route that necks could take between the largest pieces.
pub fn by_route(tally: Tally, hull: [Point]) -> List<List<Point>> {
  grid = Grid(tally, geometry.bounding_box(hull), route_cells_across)
  pieces = grid.pieces()
  if not (2 <= pieces.size <= most_routed_pieces) { return [] }

  var skins = List<List<Point>>()
  cells = Rectangle { left: 0, top: 0, right: grid.columns, bottom: grid.rows }
  for route in necks.routes(pieces) + necks.elbows(cells) { skins.push_unique(grid.carved(route)) }
  skins.retain(skin => skin.size <= most_carved_corners)
  skins.map(skin => smoothed(skin.map(corner => grid.in_pixels(corner)), route_dents))
}

// Whether a row or a column has a gap that cells could close. One as wide as three cells is safe.
fn has_narrow_gap(tally: Tally, box: Rectangle) -> Bool {
  safe = 3 * most_pixels_across / most_cells_across
  var blanks_above = List.filled(box.right, safe)
  for y in box.top..box.bottom {
    var blanks_before = safe
    for x in box.left..box.right {
      if tally.count_in(Rectangle { left: x, top: y, right: x + 1, bottom: y + 1 }) == 0 {
        blanks_before += 1
        blanks_above[x] += 1
      } else if 0 < blanks_before < safe or 0 < blanks_above[x] < safe {
        return true
      } else {
        (blanks_before, blanks_above[x]) = (0, 0)
      }
    }
  }

  false
}

// The box in cells, row by row, with a ring of cells around it that count as carved off.
type Grid {
  box: Rectangle,
  columns: Size,
  rows: Size,
  distances: List<Int> = [],  // from the nearest cell with a visible pixel, in half cells or so
}

fn Grid.new(tally: Tally, box: Rectangle, cells_across: Size) -> Grid {
  columns = min(box.right - box.left, cells_across)
  rows = min(box.bottom - box.top, cells_across)
  var grid = Grid { box, columns, rows }
  var distances = List.filled((columns + 2) * (rows + 2), grid.too_far())
  ring = grid.ring()
  for y in 0..rows {
    for x in 0..columns {
      (first, last) = (grid.in_pixels(Point { x, y }), grid.in_pixels(Point { x: x + 1, y: y + 1 }))
      pixels = Rectangle { left: first.x, top: first.y, right: last.x, bottom: last.y }
      if tally.count_in(pixels) > 0 { distances[grid.cell(x, y)] = 0 }
    }
  }

  // A pass down looks at the neighbors before each cell, and a pass up at those after it.
  (first, last) = (grid.cell(0, 0), grid.cell(columns - 1, rows - 1))
  for cell in first..=last {
    for i in 0..4 {
      distances[cell] = min(distances[cell], distances[cell + ring[i]] + 2 + i % 2)
    }
  }

  for cell in reverse first..last {
    for i in 4..8 {
      distances[cell] = min(distances[cell], distances[cell + ring[i]] + 2 + i % 2)
    }
  }

  grid.distances = distances
  grid
}

// It's none if a skin is too ragged.
fn Grid.skins(self, hull: [Point], most_corners: Int) -> List<List<Point>>? {
  var skins: List<List<Point>> = [@carved([])]
  if skins[0] != @edge_of(cell => @distances[cell] == 0) {
    skins.push_unique(@carved(necks.along(hull.map(corner => @in_cells(corner)))))
  }

  if skins.any(skin => skin.size > most_corners) { return none }
  skins.map(skin => smoothed(skin.map(corner => @in_pixels(corner)), most_dents))
}

fn Grid.too_far(self) -> Int { 3 * (@columns + @rows) }

fn Grid.cell(self, x: Int, y: Int) -> Int { (y + 1) * (@columns + 2) + x + 1 }

// The steps to a cell's neighbors, clockwise from the left one.
fn Grid.ring(self) -> [Int; 8] {
  down = @columns + 2
  [-1, -down - 1, -down, -down + 1, 1, down + 1, down, down - 1]
}

fn Grid.in_pixels(self, corner: Point) -> Point {
  Point {
    x: @box.left + corner.x * (@box.right - @box.left) / @columns,
    y: @box.top + corner.y * (@box.bottom - @box.top) / @rows,
  }
}

fn Grid.in_cells(self, corner: Point) -> Point {
  Point {
    x: (corner.x - @box.left) * @columns / (@box.right - @box.left),
    y: (corner.y - @box.top) * @rows / (@box.bottom - @box.top),
  }
}

fn Grid.edge_of(self, is_inside: fn(Int) -> Bool) -> List<Point> {
  var x = 0
  while not is_inside(@cell(x, 0)) { x += 1 }
  edges.traced(Point { x, y: 0 }, (column, row) => is_inside(@cell(column, row)))
}

// The edge of each piece, from the largest down.
fn Grid.pieces(self) -> List<List<Point>> {
  var pieces = List<List<Point>>(), is_new = @distances.map(distance => distance == 0)
  for y in 0..@rows {
    for x in 0..@columns {
      if not is_new[@cell(x, y)] { continue }
      pieces.push(edges.traced(Point { x, y }, (column, row) => is_new[@cell(column, row)]))

      var reached: List<Int> = [@cell(x, y)]
      while reached.pop() is some(cell) {
        if not is_new[cell] { continue }
        is_new[cell] = false
        for step in @ring() { reached.push(cell + step) }
      }
    }
  }

  pieces.sorted_by(piece => -geometry.area(piece))
}

// Carves the farthest cells first, and those along the route last, so necks are left there.
fn Grid.carved(self, route: [Neck]) -> List<Point> {
  ranks = @ranks(route)
  ring = @ring()
  var is_kept = List.filled(ranks.size, false), is_waiting = List.filled(ranks.size, false)
  var waiting = Heap<(Int, Int)>()
  for y in 0..@rows {
    for x in 0..@columns {
      cell = @cell(x, y)
      is_kept[cell] = true
      if ranks[cell] > 0 and (x == 0 or y == 0 or x == @columns - 1 or y == @rows - 1) {
        waiting.push((ranks[cell], cell), (a, b) => a > b)
      }
    }
  }

  while waiting.pop((a, b) => a > b) is some((_, cell)) {
    is_waiting[cell] = false
    if not is_kept[cell] or not can_go(cell, ring, is_kept) { continue }

    is_kept[cell] = false
    for step in ring {
      next = cell + step
      if is_kept[next] and ranks[next] > 0 and not is_waiting[next] {
        is_waiting[next] = true
        waiting.push((ranks[next], next), (a, b) => a > b)
      }
    }
  }

  @edge_of(cell => is_kept[cell])
}

// Cells of higher rank are carved sooner, and those of rank 0 never.
fn Grid.ranks(self, route: [Neck]) -> List<Int> {
  var ranks = @distances.map(distance => if distance == 0 { 0 } else { distance + @too_far() })
  for neck in route {
    (a, b) = (neck.from, neck.to)
    steps = max((b.x - a.x).abs(), (b.y - a.y).abs())
    for step in 0..steps {
      (x, y) = (a.x + (b.x - a.x) * step / steps, a.y + (b.y - a.y) * step / steps)
      for cell in [@cell(x - 1, y - 1), @cell(x, y - 1), @cell(x - 1, y), @cell(x, y)] {
        ranks[cell] = @distances[cell]
      }
    }
  }

  ranks
}

// Whether the rest would still be one piece, whose edge never touches itself, without this cell.
fn can_go(cell: Int, ring: [Int; 8], is_kept: [Bool]) -> Bool {
  var changes = 0, sides = 0
  for i, step in ring {
    changes += Int(is_kept[cell + step] != is_kept[cell + ring[(i + 1) % 8]])
    sides += Int(is_kept[cell + step] and i % 2 == 0)
  }

  changes == 2 and 0 < sides < 4
}
