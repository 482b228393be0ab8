// Divides the box around a sprite's visible pixels into cells, and finds the pieces that they form.
import ./edges
import ./geometry { Point, Rectangle }
import ./tallies { Tally }

// The cells are numbered row by row. The box has a border of empty cells around it, so that each of
// its own has eight neighbors.
pub type Grid {
  box: Rectangle,
  pub readonly columns: Size,
  pub readonly rows: Size,
  pub readonly is_filled: List<Bool>,  // whether each cell has a visible pixel
}

// No cell is smaller than a pixel, so a small box gets fewer than `cells_across`.
pub fn Grid.new(tally: Tally, box: Rectangle, cells_across: Size) -> Grid {
  columns = min(box.right - box.left, cells_across)
  rows = min(box.bottom - box.top, cells_across)
  var grid = Grid { box, columns, rows, is_filled: List.filled((columns + 2) * (rows + 2), false) }
  for y in 0..rows {
    for x in 0..columns {
      (first, last) = (grid.in_pixels(Point { x, y }), grid.in_pixels(Point { x: x + 1, y: y + 1 }))
      pixels = Rectangle { left: first.x, top: first.y, right: last.x, bottom: last.y }
      grid.is_filled[grid.cell(x, y)] = tally.count_in(pixels) > 0
    }
  }

  grid
}

pub fn Grid.cell(self, x: Int, y: Int) -> Int { (y + 1) * (@columns + 2) + x + 1 }

// The steps to a cell's neighbors, clockwise from the left one.
pub fn Grid.ring(self) -> [Int; 8] {
  down = @columns + 2
  [-1, -down - 1, -down, -down + 1, 1, down + 1, down, down - 1]
}

// Whether the step at this index of the ring is a diagonal one.
pub fn is_diagonal(index: Size) -> Bool { index % 2 == 1 }

pub fn Grid.in_pixels(self, corner: Point) -> Point {
  Point {
    x: @box.left + corner.x * (@box.right - @box.left) / @columns,
    y: @box.top + corner.y * (@box.bottom - @box.top) / @rows,
  }
}

pub fn Grid.in_cells(self, corner: Point) -> Point {
  Point {
    x: (corner.x - @box.left) * @columns / (@box.right - @box.left),
    y: (corner.y - @box.top) * @rows / (@box.bottom - @box.top),
  }
}

// The edge of the first piece that the marked cells form. The top row has to have one of them.
pub fn Grid.first_edge(self, is_marked: [Bool]) -> List<Point> {
  var x = 0
  while not is_marked[@cell(x, 0)] { x += 1 }
  @edge_from(Point { x, y: 0 }, is_marked)
}

fn Grid.edge_from(self, start: Point, is_marked: [Bool]) -> List<Point> {
  edges.traced(start, (x, y) => is_marked[@cell(x, y)])
}

// The edge of each piece, from the largest down.
pub fn Grid.pieces(self) -> List<List<Point>> {
  var pieces = List<List<Point>>(), is_new = copy @is_filled
  for y in 0..@rows {
    for x in 0..@columns {
      if not is_new[@cell(x, y)] { continue }
      pieces.push(@edge_from(Point { x, y }, is_new))

      var reached: List<Int> = [@cell(x, y)]
      while reached.pop() is some(cell) {
        if not is_new[cell] { continue }
        is_new[cell] = false
        for step in @ring() { reached.push(cell + step) }
      }
    }
  }

  pieces.sorted_by(piece => -geometry.area(piece))
}
