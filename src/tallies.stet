// Tells which outlines a sprite may have if they can turn inward, without a look at every pixel. An
// outline holds the pixels if no edge cuts one, and those left of its edges add up to all of them.
import ./geometry { Point, Rectangle, index_after, is_simple_edge }
import ./masks { Mask }

// Where an edge passes no pixel, it's followed this many rows at a time.
const leap_rows = 32

// For each point of the grid, row by row, it has how many pixels are visible above and left of it.
pub type Tally { pub readonly width: Size, pub readonly height: Size, counts: List<Int> }

pub fn Tally.new(mask: Mask) -> Tally {
  var counts = List.filled((mask.width + 1) * (mask.rows.size + 1), 0)
  for y, row in mask.rows {
    var in_row = 0
    for x, is_visible in row {
      above = y * (mask.width + 1) + x + 1
      in_row += Int(is_visible)
      counts[above + mask.width + 1] = counts[above] + in_row
    }
  }

  Tally { width: mask.width, height: mask.rows.size, counts }
}

fn Tally.before(self, x: Int, y: Int) -> Int { @counts[y * (@width + 1) + x] }

pub fn Tally.count_in(self, box: Rectangle) -> Int {
  @before(box.right, box.bottom)
    - @before(box.left, box.bottom)
    - @before(box.right, box.top)
    + @before(box.left, box.top)
}

// Whether corners in the sprite's rectangle make an outline that holds all its visible pixels.
pub fn Tally.allows(self, corners: [Point]) -> Bool {
  var held = 0
  for i, corner in corners {
    held += @count_left_of(corner, corners[index_after(i, corners)]) else return false
  }

  for edge in 0..corners.size {
    if not is_simple_edge(corners, edge) { return false }
  }

  held == @before(@width, @height)
}

// How many pixels are visible left of the edge, which count as negative if it runs upward. It's
// none if the edge cuts one.
pub inline fn Tally.count_left_of(self, a: Point, b: Point) -> Int? {
  if (b.y - a.y).abs() <= (b.x - a.x).abs() { return @count_by_strips(a, b, 1, @width + 1) }

  // A steep edge crosses fewer columns than rows, and what's above it tells what's left of it.
  above = try @count_by_strips(Point { x: a.y, y: a.x }, Point { x: b.y, y: b.x }, @width + 1, 1)
  @before(b.x, b.y) - @before(a.x, a.y) - above
}

// Counts by rows. The strides say how far apart the counts of neighboring points are, so with x
// and y swapped it counts by columns.
fn Tally.count_by_strips(self, a: Point, b: Point, x_stride: Int, y_stride: Int) -> Int? {
  (top, bottom) = if a.y < b.y { (a, b) } else { (b, a) }
  (across, down) = (bottom.x - top.x, bottom.y - top.y)
  var total = 0, row = 0, careful_until = 0
  while row < down {
    rows = if careful_until <= row <= down - leap_rows { leap_rows } else { 1 }
    entry = top.x * down + across * row
    (start, depth) = ((top.y + row) * y_stride, rows * y_stride)
    left = start + (entry + min(across, 0) * rows) / down * x_stride
    right = start + (entry + max(across, 0) * rows + down - 1) / down * x_stride
    count = @counts[left + depth] - @counts[left]
    if @counts[right + depth] - @counts[right] == count {
      total += count
      row += rows
    } else if rows == 1 {
      return none
    } else {
      careful_until = row + rows
    }
  }

  if a.y < b.y { total } else { -total }
}
