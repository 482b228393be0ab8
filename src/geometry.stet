// Exact geometry on the grid of pixel corners. x runs right and y runs down, so pixel (x, y) is
// the square from (x, y) to (x + 1, y + 1). A polygon lists its corners clockwise on the screen.

pub data Point { x: Int, y: Int }

// The greater of how far it is across and down, which is near enough for sizing a move.
pub fn Point.distance_to(self, other: Point) -> F64 {
  F64(max((other.x - @x).abs(), (other.y - @y).abs()))
}

// Areas are counted in half pixels, in which every polygon on the grid has a whole area.
pub type HalfPixels = Int

// The area of the triangle a, b, p. It's positive if p is on the inner side of a polygon's edge
// from a to b, zero if p is on that edge's line, and negative if p is on the outer side.
pub fn turn(a: Point, b: Point, p: Point) -> HalfPixels {
  claim result == side(a, b, p.x, p.y)

  (b.x - a.x) * (p.y - a.y) - (b.y - a.y) * (p.x - a.x)
}

pub spec fn side(a: Point, b: Point, x: Int, y: Int) -> Int {
  (b.x - a.x) * (y - a.y) - (b.y - a.y) * (x - a.x)
}

// Whether the segments from a to b and from c to d have no point in common.
pub fn are_apart(a: Point, b: Point, c: Point, d: Point) -> Bool {
  max(a.x, b.x) < min(c.x, d.x)
    or max(c.x, d.x) < min(a.x, b.x)
    or max(a.y, b.y) < min(c.y, d.y)
    or max(c.y, d.y) < min(a.y, b.y)
    or are_on_one_side(a, b, c, d)
    or are_on_one_side(c, d, a, b)
}

fn are_on_one_side(a: Point, b: Point, p: Point, q: Point) -> Bool {
  (first, second) = (turn(a, b, p), turn(a, b, q))
  (first > 0 and second > 0) or (first < 0 and second < 0)
}

// Whether the point is inside the clockwise triangle a, b, c, or on one of its edges.
pub fn is_in_triangle(point: Point, a: Point, b: Point, c: Point) -> Bool {
  turn(a, b, point) >= 0 and turn(b, c, point) >= 0 and turn(c, a, point) >= 0
}

// Counts around the polygon, so the index may be negative or past the end.
pub fn corner_at(corners: [Point], index: Int) -> Point { corners[index.floor_mod(corners.size)] }

// The index of the next corner. Hot loops use this, since `corner_at` divides.
pub fn index_after(index: Int, corners: [Point]) -> Int {
  if index + 1 == corners.size { 0 } else { index + 1 }
}

// Whether the polygon turns at both ends of the edge that starts at `corners[edge]`, and no edge
// but its two neighbors touches that one.
pub inline fn is_simple_edge(corners: [Point], edge: Int) -> Bool {
  end = index_after(edge, corners)
  (a, b) = (corners[edge], corners[end])
  var at = index_after(end, corners)
  if turn(a, b, corners[at]) == 0 { return false }
  while index_after(at, corners) != edge {
    if not are_apart(a, b, corners[at], corners[index_after(at, corners)]) { return false }
    at = index_after(at, corners)
  }

  turn(a, b, corners[at]) != 0
}

// The shoelace formula, which gives the area inside any polygon that doesn't cross itself.
pub spec fn enclosed_area(corners: [Point]) -> Int {
  if corners.is_empty() { return 0 }
  swept_area(corners, corners.size - 1) + cross(corners[corners.size - 1], corners[0])
}

// What the first `edges` edges sweep out, as seen from the origin.
spec fn swept_area(corners: [Point], edges: Int) -> Int {
  require 0 <= edges < corners.size

  if edges == 0 { return 0 }
  swept_area(corners, edges - 1) + cross(corners[edges - 1], corners[edges])
}

spec fn cross(a: Point, b: Point) -> Int { a.x * b.y - b.x * a.y }

pub fn area(corners: [Point]) -> HalfPixels {
  claim result == enclosed_area(corners)

  var total = 0
  for i in 2..corners.size {
    invariant if i <= corners.size {
      total == swept_area(corners, i - 1) + cross(corners[i - 1], corners[0])
    }

    total += turn(corners[0], corners[i - 1], corners[i])
  }

  total
}

pub data Rectangle { left: Int, top: Int, right: Int, bottom: Int }

pub fn Rectangle.corners(self) -> List<Point> {
  claim result.size == 4 and enclosed_area(result) == 2 * (@right - @left) * (@bottom - @top)

  [
    Point { x: @left, y: @top },
    Point { x: @right, y: @top },
    Point { x: @right, y: @bottom },
    Point { x: @left, y: @bottom },
  ]
}

pub fn bounding_box(points: [Point]) -> Rectangle {
  require not points.is_empty()

  xs = points.map(point => point.x).sorted()
  ys = points.map(point => point.y).sorted()
  Rectangle { left: xs[0], top: ys[0], right: xs[xs.size - 1], bottom: ys[ys.size - 1] }
}

// The smallest convex polygon around the points, starting from the leftmost of the topmost ones.
// No three of its corners are in line.
pub fn convex_hull(take points: List<Point>) -> List<Point> {
  points.sort_by(point => (point.y, point.x))
  right_side = half_hull(points)
  points.reverse()
  right_side + half_hull(points)
}

// One side of Andrew's monotone chain, without the last point, which starts the other side.
fn half_hull(sorted: [Point]) -> List<Point> {
  var chain = List<Point>()
  for point in sorted {
    while chain.size >= 2 and turn(chain[chain.size - 2], chain[chain.size - 1], point) <= 0 {
      _ = chain.pop()
    }

    chain.push(point)
  }

  _ = chain.pop()
  chain
}
