// Moves an outline's corners, two neighbors at a time. The edges that lead to them are laid against
// the hull, and the edge between them rolls around it to where it leaves the least area.
import ./geometry { Point, Rectangle, corner_at, turn }
import ./hulls { Hull }

data Edge { start: Point, end: Point }

pub type Mover {
  hull: Hull,
  bounds: Rectangle,

  // Finding an edge visits every point of two lines, and outlines have many corners in common.
  best_edges: Map<(Point, Point), Edge?> = Map(),
}

pub fn Mover.new(take hull: Hull, bounds: Rectangle) -> Mover { Mover { hull, bounds } }

// Moves each edge in turn, until no move makes the outline smaller.
pub fn Mover.tightened(edit self, take corners: List<Point>) -> List<Point> {
  var edge = 0, unmoved = 0
  while unmoved < corners.size {
    if @with_new_edge(corners, edge, 2) is some(moved)
        and geometry.area(moved) < geometry.area(corners) {
      corners = moved
      unmoved = 0
    } else {
      unmoved += 1
    }

    edge += 1
  }

  corners
}

// Replaces `count` corners, from `first` on, with the two ends of one edge. So a count of one adds
// a corner, and three removes one. It's none if no such edge is found in the bounds.
pub fn Mover.with_new_edge(edit self, corners: [Point], first: Int, count: Size) -> List<Point>? {
  require count < corners.size

  @completed(List.filled_by(corners.size - count, i => corner_at(corners, first + count + i)))
}

// Makes a whole outline from a clockwise stretch of its corners, which may be just the ends of one
// edge. Two new corners lead from the last one around to the first. It's none if none are found.
pub fn Mover.completed(edit self, stretch: [Point]) -> List<Point>? {
  (from, to) = (stretch[stretch.size - 1], stretch[0])
  edge = try @best_edges.get_or_insert_by((from, to), () => best_edge(@hull, @bounds, from, to))
  geometry.convex_hull(stretch + [edge.start, edge.end])
}

// The middle one of three edges that lead around the hull from one point to the other.
fn best_edge(hull: Hull, bounds: Rectangle, from: Point, to: Point) -> Edge? {
  starts = points_along(from, hull.contacts(from).after, :clockwise, bounds)
  ends = points_along(to, hull.contacts(to).before, :counterclockwise, bounds)

  // The farther out the edge starts, the nearer it can end, so one pass over both lines will do.
  // Rounding blurs that, so it also tries the ends on either side of the next one.
  var best: Edge? = none, least_area = Int.max_value(), next = ends.size - 1
  for start in starts {
    var at = min(next + 1, ends.size - 1)
    while at >= max(next - 1, 0) {
      end = ends[at]
      if hull.allows_edge(start, end) {
        next = min(next, at - 1)
        area = turn(from, start, end) + turn(from, end, to)
        if area < least_area {
          best = Edge { start, end }
          least_area = area
        }
      }

      at -= 1
    }
  }

  best
}

// Which way a line passes the hull.
table Direction    | sign: Int {
  clockwise        | 1
  counterclockwise | -1
}

// The points of a line that touches the hull, from there to the end of the bounds. There's one for
// each row or column, rounded away from the hull.
fn points_along(from: Point, touch: Point, direction: Direction, bounds: Rectangle) -> List<Point> {
  (across, down) = (touch.x - from.x, touch.y - from.y)
  length = max(across.abs(), down.abs())
  var points = List<Point>()
  loop {
    x = touch.x + divided(across * points.size, length, down * direction.sign > 0)
    y = touch.y + divided(down * points.size, length, across * direction.sign < 0)
    if not (bounds.left <= x <= bounds.right and bounds.top <= y <= bounds.bottom) { return points }
    points.push(Point { x, y })
  }
}

fn divided(number: Int, divisor: Int, rounds_up: Bool) -> Int {
  if rounds_up { number.ceil_div(divisor) } else { number.floor_div(divisor) }
}
