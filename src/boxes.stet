// Cuts corners off the box around the visible pixels, at 45 degrees. That suits a round sprite.
import ./geometry { Point, corner_at }

// The box with its deepest cut, with its two deepest, with three and with all four.
pub fn cut_boxes(hull: [Point]) -> List<List<Point>> {
  box = geometry.bounding_box(hull).corners()
  depths = box.map(corner => cut_depth(corner, hull))
  var corners = copy box, boxes = List<List<Point>>()
  for i in [0, 1, 2, 3].sorted_by(each => -depths[each]) {
    corners.retain(corner => corner != box[i])
    corners += [i - 1, i + 1].map(next => toward(box[i], corner_at(box, next), depths[i]))
    boxes.push(geometry.convex_hull(corners))
  }

  boxes
}

// How far a cut can reach along each side of the corner.
fn cut_depth(corner: Point, hull: [Point]) -> Int {
  distances = hull.map(point => (point.x - corner.x).abs() + (point.y - corner.y).abs())
  distances.min() else panic("a hull has corners")
}

fn toward(from: Point, to: Point, steps: Int) -> Point {
  Point { x: from.x + (to.x - from.x).sign() * steps, y: from.y + (to.y - from.y).sign() * steps }
}
