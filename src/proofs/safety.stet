// Why the tests on corners that a dented outline passes hold for all the points between them.
part of safety

spec fn are_boxes_apart(a: Point, b: Point, c: Point, d: Point) -> Bool {
  max(a.x, b.x) < min(c.x, d.x)
    or max(c.x, d.x) < min(a.x, b.x)
    or max(a.y, b.y) < min(c.y, d.y)
    or max(c.y, d.y) < min(a.y, b.y)
}

spec fn side_holds_both(a: Point, b: Point, c: Point, d: Point) -> Bool {
  (at_c, at_d) = (side(a, b, c.x, c.y), side(a, b, d.x, d.y))
  (at_c > 0 and at_d > 0) or (at_c < 0 and at_d < 0)
}

proof fn edges_never_meet(a: Point, b: Point, c: Point, d: Point) {
  require are_boxes_apart(a, b, c, d)
    or side_holds_both(a, b, c, d)
    or side_holds_both(c, d, a, b)
    or (b == c and side(a, b, d.x, d.y) != 0)
    or (d == a and side(c, d, b.x, b.y) != 0)
  claim never_meet(a, b, c, d)

  prove every s: Int, t: Int, parts: Int {
    if 0 <= s < parts and 0 <= t < parts { not meet_at(a, b, c, d, s, t, parts) }
  } by {
    meeting_is_between_ends(a, b, c, d, s, t, parts)
    meeting_is_between_ends(c, d, a, b, t, s, parts)
  }
}

// Where two edges meet, the second reaches the first one's line, and their boxes overlap.
proof fn meeting_is_between_ends(
  a: Point,
  b: Point,
  c: Point,
  d: Point,
  s: Int,
  t: Int,
  parts: Int,
) {
  require 0 <= s < parts and 0 <= t < parts

  spec at_c = side(a, b, c.x, c.y)
  spec at_d = side(a, b, d.x, d.y)
  claim if meet_at(a, b, c, d, s, t, parts) {
    (at_c == 0 or (at_c > 0 and at_d < 0) or (at_c < 0 and at_d > 0))
      and max(a.x, b.x) >= min(c.x, d.x)
      and max(a.y, b.y) >= min(c.y, d.y)
  }

  meeting_is_on_line(a, b, c, d, s, t, parts)

  // The point is in the box of each edge.
  along_is_between(a.x, b.x, s, parts)
  along_is_between(a.y, b.y, s, parts)
  along_is_between(c.x, d.x, t, parts)
  along_is_between(c.y, d.y, t, parts)
}

proof fn along_is_between(from: Int, to: Int, part: Int, parts: Int) {
  require 0 <= part < parts
  claim min(from, to) * parts <= along(from, to, part, parts) <= max(from, to) * parts
}

// The edge's ends are above or below the spot as they are the pixel, and if the pixel is on one
// side of the edge, the spot is strictly so.
spec fn passes_like_pixel(a: Point, b: Point, spot: Spot, x: Int, y: Int) -> Bool {
  (a.y <= y) == (a.y * spot.parts <= spot.y)
    and (b.y <= y) == (b.y * spot.parts <= spot.y)
    and (a.y == b.y or not faces_pixel(a, b, x, y) or spot.side(a, b) > 0)
    and (a.y == b.y or not faces_pixel(b, a, x, y) or spot.side(a, b) < 0)
}

proof fn spot_follows_pixel(a: Point, b: Point, spot: Spot, x: Int, y: Int) {
  require is_in_pixel(spot, x, y)
  claim passes_like_pixel(a, b, spot, x, y)

  faced_spot_is_inside(a, b, spot, x, y)

  // The outer side of an edge is the inner side of its reverse.
  faced_spot_is_inside(b, a, spot, x, y)
  prove spot.side(b, a) == -spot.side(a, b)
}

proof fn faced_spot_is_inside(a: Point, b: Point, spot: Spot, x: Int, y: Int) {
  require is_in_pixel(spot, x, y)
  claim if a.y != b.y and faces_pixel(a, b, x, y) { spot.side(a, b) > 0 }

  // This is the pixel's outermost corner.
  spec outer_x = if b.y > a.y { x + 1 } else { x }
  spec outer_y = if b.x > a.x { y } else { y + 1 }
  spec down = (b.x - a.x) * (spot.y - outer_y * spot.parts)
  spec across = (b.y - a.y) * (outer_x * spot.parts - spot.x)
  prove spot.side(a, b) == side(a, b, outer_x, outer_y) * spot.parts + down + across
  prove down >= 0 and (a.y == b.y or across > 0)
}
