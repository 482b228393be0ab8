// What it means for a point to be inside a polygon that may have dents. Only claims use this.
import ./geometry { Point }

// The point at x / parts, y / parts, which needn't be on the grid.
pub spec data Spot { x: Int, y: Int, parts: Int }

// It's positive if the spot is on the inner side of the edge from a to b, and zero on its line.
pub spec fn Spot.side(self, a: Point, b: Point) -> Int {
  (b.x - a.x) * (@y - a.y * @parts) - (b.y - a.y) * (@x - a.x * @parts)
}

// How many times the polygon goes clockwise around the spot, which is 1 inside an outline and 0
// outside. It counts the edges that pass to the right of the spot, downward less upward.
pub spec fn winding(corners: [Point], spot: Spot) -> Int {
  if corners.is_empty() { return 0 }
  last = corners.size - 1
  crossings(corners, last, spot) + crossing(corners[last], corners[0], spot)
}

// The same count, for just the first `edges` edges.
pub spec fn crossings(corners: [Point], edges: Int, spot: Spot) -> Int {
  require 0 <= edges < corners.size

  if edges == 0 { return 0 }
  crossings(corners, edges - 1, spot) + crossing(corners[edges - 1], corners[edges], spot)
}

pub spec fn crossing(a: Point, b: Point, spot: Spot) -> Int {
  if a.y * spot.parts <= spot.y < b.y * spot.parts and spot.side(a, b) > 0 { return 1 }
  if b.y * spot.parts <= spot.y < a.y * spot.parts and spot.side(a, b) < 0 { return -1 }
  0
}
