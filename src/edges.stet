// Follows the outer edge of a piece, along the sides of its pixels.
import ./geometry { Point }

// Returns the edge's corners, clockwise. `start` has to be the leftmost of the piece's topmost
// pixels. Pixels that meet at just a corner count as joined, so there the edge may touch itself.
pub fn traced(start: Point, is_inside: fn(Int, Int) -> Bool) -> List<Point> {
  var corners: List<Point> = [start]
  var at = Point { x: start.x + 1, y: start.y }, heading = Point { x: 1, y: 0 }
  while at != start {
    left = Point { x: heading.y, y: -heading.x }
    right = Point { x: -heading.y, y: heading.x }
    (on_left, on_right) = (pixel_between(at, heading, left), pixel_between(at, heading, right))
    if is_inside(on_left.x, on_left.y) {
      corners.push(at)
      heading = left
    } else if not is_inside(on_right.x, on_right.y) {
      corners.push(at)
      heading = right
    }

    at = Point { x: at.x + heading.x, y: at.y + heading.y }
  }

  corners
}

// The pixel that touches the point between two directions.
fn pixel_between(at: Point, ahead: Point, aside: Point) -> Point {
  Point { x: at.x + min(ahead.x + aside.x, 0), y: at.y + min(ahead.y + aside.y, 0) }
}
