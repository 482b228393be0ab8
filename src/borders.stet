// Finds outlines whose corners are all on the sprite's border, by walking around it in the longest
// edges that cut no visible pixel.
import ./geometry { Point, Rectangle, corner_at }
import ./hulls { Hull }

// From each point of the border, it walks some edges clockwise, and then the other way until the
// two walks meet. That finds the smallest triangle on the border, if there's any. As a corner
// slides along the border, the area is least at an end of its range, where one of its edges is a
// longest one.
pub fn for_each_outline(hull: Hull, bounds: Rectangle, visit: fn(List<Point>)) {
  border = Border(hull, bounds)
  for start in 0..border.points.size {
    end = start + border.points.size
    var clockwise = List<Point>(), at = start
    while at < end {
      clockwise.push(corner_at(border.points, at))
      at += border.steps_ahead[at % border.points.size]
      visit(geometry.convex_hull(copy clockwise + border.walk_back(end, at)))
    }
  }
}

// Returns the ends of edges that just clear the pixels, from one point of the border to another.
// The shortest are where the pixels come nearest to a corner of the sprite.
pub fn shortest_crossings(hull: Hull, bounds: Rectangle, count: Size) -> List<[Point; 2]> {
  border = Border(hull, bounds)
  var shortest = List<[Point; 2]>()
  for at, point in border.points {
    ahead = corner_at(border.points, at + border.steps_ahead[at])
    back = corner_at(border.points, at - border.steps_back[at])
    for ends in [[point, ahead], [back, point]] {
      rank = shortest.partition_point(rival => length(rival) <= length(ends))
      if rank == count or shortest.has(ends) { continue }
      shortest.insert(rank, ends)
      shortest.truncate(count)
    }
  }

  shortest
}

fn length(ends: [Point; 2]) -> F64 { ends[0].distance_to(ends[1]) }

// The points run clockwise. For each, the steps say how many points away its longest edges end.
type Border { points: List<Point>, steps_ahead: List<Int>, steps_back: List<Int> }

fn Border.new(hull: Hull, bounds: Rectangle) -> Border {
  Rectangle { left, top, right, bottom } = bounds
  points = List.filled_by(right - left, i => Point { x: left + i, y: top })
    + List.filled_by(bottom - top, i => Point { x: right, y: top + i })
    + List.filled_by(right - left, i => Point { x: right - i, y: bottom })
    + List.filled_by(bottom - top, i => Point { x: left, y: bottom - i })

  // Each point reaches at least as far as the one before it.
  var steps_ahead = List<Int>(), farthest = 0
  for at, point in points {
    while hull.allows_edge(point, corner_at(points, farthest + 1)) { farthest += 1 }
    steps_ahead.push(farthest - at)
  }

  var steps_back = List<Int>(), earliest = -points.size
  for at in 0..points.size {
    while earliest + steps_ahead[earliest.floor_mod(points.size)] < at { earliest += 1 }
    steps_back.push(at - earliest)
  }

  Border { points, steps_ahead, steps_back }
}

// The corners that it takes to get back from one position to the other, or past it.
fn Border.walk_back(self, from: Int, to: Int) -> List<Point> {
  var corners = List<Point>(), at = from
  while at > to {
    at -= @steps_back[at % @points.size]
    corners.push(corner_at(@points, at))
  }

  corners
}
