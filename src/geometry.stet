// Exact geometry on the grid of pixel corners. x runs right and y runs down, so pixel (x, y) is
// the square from (x, y) to (x + 1, y + 1). A polygon lists its corners clockwise on the screen.

pub data Point { x: Int, y: Int }

// Areas are counted in half pixels, in which every polygon on the grid has a whole area.
pub type HalfPixels = Int

// The area of the triangle a, b, p. It's positive if p is on the inner side of a polygon's edge
// from a to b, zero if p is on that edge's line, and negative if p is on the outer side.
pub fn turn(a: Point, b: Point, p: Point) -> HalfPixels {
  claim result == side(a, b, p.x, p.y)

  (b.x - a.x) * (p.y - a.y) - (b.y - a.y) * (p.x - a.x)
}

pub spec fn side(a: Point, b: Point, x: Int, y: Int) -> Int {
  (b.x - a.x) * (y - a.y) - (b.y - a.y) * (x - a.x)
}

// Counts around the polygon, so the index may be negative or past the end.
pub fn corner_at(corners: [Point], index: Int) -> Point { corners[index.floor_mod(corners.size)] }

pub fn area(corners: [Point]) -> HalfPixels {
  var total = 0
  for i in 2..corners.size { total += turn(corners[0], corners[i - 1], corners[i]) }
  total
}

pub data Rectangle { left: Int, top: Int, right: Int, bottom: Int }

pub fn Rectangle.corners(self) -> List<Point> {
  [
    Point { x: @left, y: @top },
    Point { x: @right, y: @top },
    Point { x: @right, y: @bottom },
    Point { x: @left, y: @bottom },
  ]
}

pub fn bounding_box(points: [Point]) -> Rectangle {
  require not points.is_empty()

  xs = points.map(point => point.x).sorted()
  ys = points.map(point => point.y).sorted()
  Rectangle { left: xs[0], top: ys[0], right: xs[xs.size - 1], bottom: ys[ys.size - 1] }
}

// The smallest convex polygon around the points, starting from the leftmost of the topmost ones.
// No three of its corners are in line.
pub fn convex_hull(take points: List<Point>) -> List<Point> {
  points.sort_by(point => (point.y, point.x))
  right_side = half_hull(points)
  points.reverse()
  right_side + half_hull(points)
}

// One side of Andrew's monotone chain, without the last point, which starts the other side.
fn half_hull(sorted: [Point]) -> List<Point> {
  var chain = List<Point>()
  for point in sorted {
    while chain.size >= 2 and turn(chain[chain.size - 2], chain[chain.size - 1], point) <= 0 {
      _ = chain.pop()
    }

    chain.push(point)
  }

  _ = chain.pop()
  chain
}
