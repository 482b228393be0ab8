// Splits an outline into triangles, since a game can't draw a dented one as a fan.
import ./geometry { Point, are_apart, side, turn }
import ./windings { Spot, crossing, crossings, winding }

part proofs/triangles

// The positions of three of an outline's corners.
pub type Triangle = (Int, Int, Int)

pub spec fn cover_exactly(triangles: [Triangle], corners: [Point]) -> Bool {
  triangles.size == corners.size - 2
    and (every triangle in triangles { is_clockwise(triangle, corners) })
    and (every spot: Spot {
      if spot.parts > 0 { agree_at(spot, triangles, corners, winding(corners, spot)) }
    })
    and every later, triangle in triangles {
      every earlier in 0..later { never_overlap(triangles[earlier], triangle, corners) }
    }
}

// The positions are in rising order, and the corners there enclose some area, clockwise.
spec fn is_clockwise(triangle: Triangle, corners: [Point]) -> Bool {
  (i, j, k) = triangle
  0 <= i < j < k < corners.size and side(corners[i], corners[j], corners[k].x, corners[k].y) > 0
}

// If the outline goes around the spot, a triangle has it. If not, it's inside no triangle.
spec fn agree_at(spot: Spot, triangles: [Triangle], corners: [Point], turns: Int) -> Bool {
  if turns > 0 {
    return any triangle in triangles { depth(spot, triangle, corners) >= 0 }
  }

  turns == 0 and every triangle in triangles { depth(spot, triangle, corners) <= 0 }
}

spec fn never_overlap(first: Triangle, second: Triangle, corners: [Point]) -> Bool {
  every spot: Spot {
    spot.parts <= 0 or depth(spot, first, corners) <= 0 or depth(spot, second, corners) <= 0
  }
}

// It's positive inside the triangle, zero on its edges, and negative outside.
spec fn depth(spot: Spot, triangle: Triangle, corners: [Point]) -> Int {
  (i, j, k) = triangle
  (some(a), some(b), some(c)) = (corners.get(i), corners.get(j), corners.get(k)) else return -1
  min(spot.side(a, b), min(spot.side(b, c), spot.side(c, a)))
}

// Takes an outline that doesn't cross or touch itself. A convex one gets the fan from its first
// corner.
pub fn split(corners: [Point]) -> List<Triangle> {
  require corners.size >= 3
  claim cover_exactly(result, corners) and result.is_sorted()

  triangles = split_between(corners, 0, corners.size - 1).sorted()
  if not are_side_by_side(triangles, corners) { panic("two triangles overlap") }
  triangles
}

// Splits the polygon that has just the corners from `first` to `last`.
fn split_between(corners: [Point], first: Size, last: Size) -> List<Triangle> {
  proved require first < last < corners.size
  claim result.size == last - first - 1
  claim every triangle in result { is_clockwise(triangle, corners) }
  claim every spot: Spot {
    if spot.parts > 0 {
      agree_at(spot, result, corners, winding_between(corners, first, last, spot))
    }
  }

  if last == first + 1 { return [] }
  middle = apex(corners, first, last)
  triangle: Triangle = (first, middle, last)
  before = split_between(corners, first, middle)
  after = split_between(corners, middle, last)
  prove every spot: Spot {
    if spot.parts > 0 {
      agree_at(
        spot,
        before + after + [triangle],
        corners,
        winding_between(corners, first, last, spot),
      )
    }
  } by {
    pieces_agree(spot, corners, before, after, triangle)
  }

  before + after + [triangle]
}

// The latest corner that makes a triangle inside that polygon, on its edge from `last` to `first`.
fn apex(corners: [Point], first: Size, last: Size) -> Size {
  proved require first < last < corners.size
  claim is_clockwise((first, result, last), corners)

  for middle in reverse first + 1..last {
    if turn(corners[first], corners[middle], corners[last]) > 0
        and is_unobstructed(corners[first..last + 1], middle - first) {
      return middle
    }
  }

  panic("an outline has no triangles")
}

// No other corner is in the triangle of the first, `middle` and the last, and no edge crosses it.
fn is_unobstructed(corners: [Point], middle: Size) -> Bool {
  (a, b, c) = (corners[0], corners[middle], corners[corners.size - 1])
  for i in 1..corners.size {
    (from, to) = (corners[i - 1], corners[i])
    if to != b and to != c and geometry.is_in_triangle(to, a, b, c) { return false }
    if from == b or to == b { continue }
    if from != a and not are_apart(a, b, from, to) { return false }
    if to != c and not are_apart(b, c, from, to) { return false }
  }

  true
}

fn are_side_by_side(triangles: [Triangle], corners: [Point]) -> Bool {
  proved require every triangle in triangles { is_clockwise(triangle, corners) }
  claim if result {
    every later, triangle in triangles {
      every earlier in 0..later { never_overlap(triangles[earlier], triangle, corners) }
    }
  }

  for later, triangle in triangles {
    for earlier in 0..later {
      other = triangles[earlier]
      if not is_beyond(triangle, other, corners) and not is_beyond(other, triangle, corners) {
        return false
      }
    }
  }

  true
}

// All of the triangle is on or beyond one of the other's edges.
fn is_beyond(triangle: Triangle, other: Triangle, corners: [Point]) -> Bool {
  proved require is_clockwise(triangle, corners) and is_clockwise(other, corners)
  claim if result {
    never_overlap(triangle, other, corners) and never_overlap(other, triangle, corners)
  }

  (p, q, r) = (corners[triangle.0], corners[triangle.1], corners[triangle.2])
  (a, b, c) = (corners[other.0], corners[other.1], corners[other.2])
  is_beyond_edge(p, q, r, a, b) or is_beyond_edge(p, q, r, b, c) or is_beyond_edge(p, q, r, c, a)
}

fn is_beyond_edge(p: Point, q: Point, r: Point, a: Point, b: Point) -> Bool {
  claim every spot: Spot {
    if result and spot.parts > 0 and spot.side(a, b) > 0 {
      spot.side(p, q) <= 0 or spot.side(q, r) <= 0 or spot.side(r, p) <= 0
    }
  } by {
    weighs_corners(spot, p, q, r, a, b)
  }

  turn(a, b, p) <= 0 and turn(a, b, q) <= 0 and turn(a, b, r) <= 0
}
