// Carves empty cells off a grid from the outside, as long as the rest holds together. What's left
// is the sprite's pieces, with their holes, and with thin necks between them.
import ./geometry { Point }
import ./grids { Grid, is_diagonal }
import ./necks { Neck }

// Distances are in half cells, so that a diagonal step, of 2.83, is close to a whole number.
const side_length = 2
const diagonal_length = 3

pub type Carver {
  pub readonly grid: read Grid,
  distances: List<Int>,  // from each cell to the nearest filled one, in half cells
}

pub fn Carver.new(grid: Grid) -> Carver {
  var distances = grid.is_filled.map(is_filled => if is_filled { 0 } else { too_far(grid) })
  ring = grid.ring()

  // A pass down looks at the neighbors before each cell, and a pass up at those after it.
  (first, last) = (grid.cell(0, 0), grid.cell(grid.columns - 1, grid.rows - 1))
  for cell in first..=last {
    for i in 0..4 {
      distances[cell] = min(distances[cell], distances[cell + ring[i]] + length_of_step(i))
    }
  }

  for cell in reverse first..last {
    for i in 4..8 {
      distances[cell] = min(distances[cell], distances[cell + ring[i]] + length_of_step(i))
    }
  }

  Carver { grid, distances }
}

fn length_of_step(index: Size) -> Int {
  if is_diagonal(index) { diagonal_length } else { side_length }
}

// No two cells are this far apart.
fn too_far(grid: Grid) -> Int { diagonal_length * (grid.columns + grid.rows) }

// Returns the edge of what's left, in cells. It carves the farthest cells first, and those along
// the route last, so necks are left there.
pub fn Carver.carved(self, route: [Neck]) -> List<Point> {
  ranks = @ranks(route)
  (columns, rows, ring) = (@grid.columns, @grid.rows, @grid.ring())
  var is_kept = List.filled(ranks.size, false), is_waiting = List.filled(ranks.size, false)
  var waiting = Heap<(Int, Int)>()
  for y in 0..rows {
    for x in 0..columns {
      cell = @grid.cell(x, y)
      is_kept[cell] = true
      if ranks[cell] > 0 and (x == 0 or y == 0 or x == columns - 1 or y == rows - 1) {
        waiting.push((ranks[cell], cell), (a, b) => a > b)
      }
    }
  }

  while waiting.pop((a, b) => a > b) is some((_, cell)) {
    is_waiting[cell] = false
    if not is_kept[cell] or not can_go(cell, ring, is_kept) { continue }

    is_kept[cell] = false
    for step in ring {
      next = cell + step
      if is_kept[next] and ranks[next] > 0 and not is_waiting[next] {
        is_waiting[next] = true
        waiting.push((ranks[next], next), (a, b) => a > b)
      }
    }
  }

  @grid.first_edge(is_kept)
}

// Cells of higher rank are carved sooner, and those of rank 0 never.
fn Carver.ranks(self, route: [Neck]) -> List<Int> {
  var ranks = @distances.map(distance => if distance == 0 { 0 } else { distance + too_far(@grid) })
  for neck in route {
    (a, b) = (neck.from, neck.to)
    steps = max((b.x - a.x).abs(), (b.y - a.y).abs())
    for step in 0..steps {
      (x, y) = (a.x + (b.x - a.x) * step / steps, a.y + (b.y - a.y) * step / steps)
      for (column, row) in [(x - 1, y - 1), (x, y - 1), (x - 1, y), (x, y)] {
        cell = @grid.cell(column, row)
        ranks[cell] = @distances[cell]
      }
    }
  }

  ranks
}

// Whether the rest would still be one piece, whose edge never touches itself, without this cell.
fn can_go(cell: Int, ring: [Int; 8], is_kept: [Bool]) -> Bool {
  var changes = 0, sides = 0
  for i, step in ring {
    changes += Int(is_kept[cell + step] != is_kept[cell + ring[(i + 1) % 8]])
    sides += Int(is_kept[cell + step] and not is_diagonal(i))
  }

  changes == 2 and 0 < sides < 4
}
