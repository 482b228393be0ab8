// Why the triangles cover an outline exactly. Each cut is an edge of two of them, in opposite
// directions, so the outline goes around a spot as often as the triangles do together.
part of triangles

// How often the polygon of the corners from `first` to `last` goes around the spot.
spec fn winding_between(corners: [Point], first: Int, last: Int, spot: Spot) -> Int {
  require 0 <= first < last < corners.size

  crossings(corners, last, spot)
    - crossings(corners, first, spot)
    + crossing(corners[last], corners[first], spot)
}

spec fn triangle_winding(a: Point, b: Point, c: Point, spot: Spot) -> Int {
  crossing(a, b, spot) + crossing(b, c, spot) + crossing(c, a, spot)
}

proof fn pieces_agree(
  spot: Spot,
  corners: [Point],
  before: [Triangle],
  after: [Triangle],
  triangle: Triangle,
) {
  require spot.parts > 0 and is_clockwise(triangle, corners)
  require agree_at(spot, before, corners, winding_between(corners, triangle.0, triangle.1, spot))
  require agree_at(spot, after, corners, winding_between(corners, triangle.1, triangle.2, spot))
  claim agree_at(
    spot,
    before + after + [triangle],
    corners,
    winding_between(corners, triangle.0, triangle.2, spot),
  )

  spec (i, j, k) = triangle
  triangle_winds_once(corners[i], corners[j], corners[k], spot)
}

proof fn triangle_winds_once(a: Point, b: Point, c: Point, spot: Spot) {
  require spot.parts > 0 and side(a, b, c.x, c.y) > 0

  spec (ab, bc, ca) = (spot.side(a, b), spot.side(b, c), spot.side(c, a))
  claim if triangle_winding(a, b, c, spot) == 0 {
    ab <= 0 or bc <= 0 or ca <= 0
  } else {
    triangle_winding(a, b, c, spot) == 1 and ab >= 0 and bc >= 0 and ca >= 0
  }

  prove ab + bc + ca == side(a, b, c.x, c.y) * spot.parts

  // The spot is the mean of the corners, each weighted by the opposite edge's side.
  prove bc * (a.y * spot.parts - spot.y)
      + ca * (b.y * spot.parts - spot.y)
      + ab * (c.y * spot.parts - spot.y)
    == 0
  signs_agree(
    ab,
    bc,
    ca,
    a.y * spot.parts - spot.y,
    b.y * spot.parts - spot.y,
    c.y * spot.parts - spot.y,
  )
}

// A corner's height is how far it is below the spot.
proof fn signs_agree(ab: Int, bc: Int, ca: Int, a: Int, b: Int, c: Int) {
  require ab + bc + ca > 0 and bc * a + ca * b + ab * c == 0

  spec turns = passes(a, b, ab) + passes(b, c, bc) + passes(c, a, ca)
  claim if turns == 0 {
    ab <= 0 or bc <= 0 or ca <= 0 or (a == 0 and b == 0 and c == 0)
  } else {
    turns == 1 and ab >= 0 and bc >= 0 and ca >= 0
  }
}

spec fn passes(from: Int, to: Int, inward: Int) -> Int {
  if from <= 0 < to and inward > 0 { 1 } else if to <= 0 < from and inward < 0 { -1 } else { 0 }
}

// A spot is a weighted mean of a triangle's corners, and so is how far it is from any line.
proof fn weighs_corners(spot: Spot, p: Point, q: Point, r: Point, a: Point, b: Point) {
  spec (at_p, at_q, at_r) = (spot.side(q, r), spot.side(r, p), spot.side(p, q))
  claim spot.side(a, b) * (at_p + at_q + at_r)
    == spot.parts
      * (at_p * side(a, b, p.x, p.y) + at_q * side(a, b, q.x, q.y) + at_r * side(a, b, r.x, r.y))
}
