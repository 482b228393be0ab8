// Tells which edges an outline may have, without a look at every visible pixel.
import ./geometry { Point, index_after, turn }

// The corners go down the right side as far as `corners[bottom]`, and then up the left side.
pub type Hull { corners: List<Point>, bottom: Size }

// Takes corners as `geometry.convex_hull` lists them.
pub fn Hull.new(take corners: List<Point>) -> Hull {
  bottom = corners.find_max_by(corner => (corner.y, corner.x)) else panic("a hull has corners")
  Hull { corners, bottom }
}

// Whether an edge from a to b would leave nothing of the hull on its outer side.
pub fn Hull.allows_edge(self, a: Point, b: Point) -> Bool {
  // On the side that the edge passes, the corners get ever farther out and then ever farther in.
  // So a binary search finds the outermost.
  is_on_right = (a.y, a.x) < (b.y, b.x)
  var low = if is_on_right { 0 } else { @bottom }
  var high = if is_on_right { @bottom } else { @corners.size }
  while low < high {
    middle = (low + high) / 2
    is_heading_out = turn(a, b, @corner_after(middle)) < turn(a, b, @corners[middle])
    if is_heading_out { low = middle + 1 } else { high = middle }
  }

  a != b and turn(a, b, @corner_after(low - 1)) >= 0
}

// The corners of the hull that the tightest edges into a point and out of it would touch.
pub data Contacts { before: Point, after: Point }

// The point has to be outside the hull, or on it.
pub fn Hull.contacts(self, point: Point) -> Contacts {
  var before: Point? = none, after: Point? = none
  var was_beyond = turn(@corners[@corners.size - 1], @corners[0], point) <= 0
  for i, corner in @corners {
    is_beyond = turn(corner, @corner_after(i), point) <= 0
    if is_beyond and not was_beyond { before = corner }
    if was_beyond and not is_beyond { after = corner }
    was_beyond = is_beyond
  }

  (some(first), some(last)) = (before, after) else panic("the point is inside the hull")
  Contacts { before: first, after: last }
}

fn Hull.corner_after(self, index: Int) -> Point { @corners[index_after(index, @corners)] }
