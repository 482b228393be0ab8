// Removes a corner from a convex polygon, by dropping an edge and extending its two neighbors until
// they meet. That seldom happens on the grid, so the new corner is a whole-number point at or
// beyond the meeting point. The polygon only ever grows.
import ./geometry { HalfPixels, Point, Rectangle, corner_at, turn }

// The edges from a to b and from c to d, which are to be extended over the gap from b to c.
pub data Gap { a: Point, b: Point, c: Point, d: Point }

// The gap that's left by dropping the edge that starts at `corners[edge]`.
pub fn gap_at(corners: [Point], edge: Int) -> Gap {
  Gap {
    a: corner_at(corners, edge - 1),
    b: corners[edge],
    c: corner_at(corners, edge + 1),
    d: corner_at(corners, edge + 2),
  }
}

// Of the whole-number points in `bounds` that are on or beyond both extended edges, returns the one
// that makes the smallest triangle with a and d. There's none if the edges don't meet in `bounds`.
// A tie goes to the topmost point, and then the leftmost.
pub fn Gap.apex(self, bounds: Rectangle) -> Point? {
  var best: Point? = none
  for y in bounds.top..=bounds.bottom {
    run = @possible_apexes(Run { y, first: bounds.left, last: bounds.right }) else continue

    // The triangle's area changes steadily along a row, so one end of the run is its best.
    point = Point { x: if @d.y >= @a.y { run.first } else { run.last }, y }
    if best is some(rival) and turn(@a, rival, @d) <= turn(@a, point, @d) { continue }
    best = point
  }

  best
}

fn Gap.possible_apexes(self, row: Run) -> Run? {
  beyond_one = try row.beyond(@a, @b)
  beyond_both = try beyond_one.beyond(@c, @d)

  // Edges that spread apart meet behind the polygon, which is no use.
  beyond_both.beyond(@b, @c)
}

// The points of a row from `first` to `last`, including both.
data Run { y: Int, first: Int, last: Int }

// The part of the run that's on the line from a to b, or on its outer side.
fn Run.beyond(self, a: Point, b: Point) -> Run? {
  at_zero = turn(a, b, Point { x: 0, y: @y })
  descent = b.y - a.y
  if descent == 0 and at_zero > 0 { return none }

  first = if descent > 0 { max(@first, at_zero.ceil_div(descent)) } else { @first }
  last = if descent < 0 { min(@last, at_zero.floor_div(descent)) } else { @last }
  if first <= last { Run { y: @y, first, last } } else { none }
}

// The area that the polygon gains by reaching out to `apex`, a point beyond the given edge. It's a
// triangle on each edge that the apex is beyond, and those edges are all next to one another.
pub fn added_area(corners: [Point], edge: Int, apex: Point) -> HalfPixels {
  var total = 0
  for (start, step) in [(edge, 1), (edge - 1, -1)] {
    var at = start
    loop {
      triangle = turn(corner_at(corners, at), apex, corner_at(corners, at + 1))
      if triangle <= 0 { break }
      total += triangle
      at += step
    }
  }

  total
}

// The apex replaces both ends of the dropped edge, and any other corner that would become a dent.
pub fn extended_to(corners: [Point], apex: Point) -> List<Point> {
  geometry.convex_hull(corners + [apex])
}
