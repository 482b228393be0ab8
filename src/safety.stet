// What makes an outline safe to draw with, and the check that each one passes before it's output.
// The search only proposes outlines, so it can change without a proof of its own.
import ./geometry { Point, are_apart, side, turn }
import ./masks { Mask }
import ./silhouettes { Silhouette, Span, is_in_span }
import ./windings { Spot, crossing, crossings, winding }

part dented_safety, proofs/safety

pub spec fn is_safe_for(corners: [Point], frame: Mask) -> Bool {
  stays_within(corners, frame.width, frame.rows.size)
    and is_convex(corners)
    and holds_visible_pixels(corners, frame)
}

spec fn stays_within(corners: [Point], width: Int, height: Int) -> Bool {
  every corner in corners { 0 <= corner.x <= width and 0 <= corner.y <= height }
}

spec fn next(i: Int, count: Int) -> Int {
  if i + 1 == count { 0 } else { i + 1 }
}

// Every edge has all the other corners strictly on its inner side. So no edge can cross it, and
// only its two neighbors touch it, at its ends.
spec fn is_convex(corners: [Point]) -> Bool {
  corners.size >= 3 and every i in 0..corners.size { faces_other_corners(corners, i) }
}

spec fn faces_other_corners(corners: [Point], start: Int) -> Bool {
  require 0 <= start < corners.size

  end = next(start, corners.size)
  every i, corner in corners {
    i == start or i == end or side(corners[start], corners[end], corner.x, corner.y) > 0
  }
}

spec fn holds_visible_pixels(corners: [Point], frame: Mask) -> Bool {
  every i in 0..corners.size {
    faces_frame(corners[i], corners[next(i, corners.size)], frame)
  }
}

spec fn faces_frame(a: Point, b: Point, frame: Mask) -> Bool {
  every y, row in frame.rows {
    every x, is_visible in row {
      if is_visible { faces_pixel(a, b, x, y) }
    }
  }
}

// No part of the pixel's square is on the outer side of the edge from a to b.
spec fn faces_pixel(a: Point, b: Point, x: Int, y: Int) -> Bool {
  side(a, b, x, y) >= 0
    and side(a, b, x + 1, y) >= 0
    and side(a, b, x, y + 1) >= 0
    and side(a, b, x + 1, y + 1) >= 0
}

// Measured in `parts` of a pixel, this is `part` of the way from one coordinate to the other.
spec fn along(from: Int, to: Int, part: Int, parts: Int) -> Int {
  from * parts + (to - from) * part
}

// A point on one edge is never on another. An edge counts its first corner and not its last, so
// that's even true of neighbors. Edges on the grid could only meet at fractions such as these.
pub proof fn never_crosses_itself(corners: [Point], i: Int, j: Int, s: Int, t: Int, parts: Int) {
  require is_convex(corners)
  require 0 <= i < corners.size and 0 <= j < corners.size and i != j
  require 0 <= s < parts and 0 <= t < parts

  spec a = corners[i]
  spec b = corners[next(i, corners.size)]
  spec c = corners[j]
  spec d = corners[next(j, corners.size)]
  claim along(a.x, b.x, s, parts) != along(c.x, d.x, t, parts)
    or along(a.y, b.y, s, parts) != along(c.y, d.y, t, parts)

  // A shared point would be on both edges' lines, but only an edge's own ends are on its line.
  prove faces_other_corners(corners, i) and faces_other_corners(corners, j)
  meeting_is_on_line(a, b, c, d, s, t, parts)
  meeting_is_on_line(c, d, a, b, t, s, parts)
}

proof fn meeting_is_on_line(a: Point, b: Point, c: Point, d: Point, s: Int, t: Int, parts: Int) {
  claim if along(a.x, b.x, s, parts) == along(c.x, d.x, t, parts)
      and along(a.y, b.y, s, parts) == along(c.y, d.y, t, parts) {
    (parts - t) * side(a, b, c.x, c.y) + t * side(a, b, d.x, d.y) == 0
  }
}

spec fn encloses(corners: [Point], silhouette: Silhouette) -> Bool {
  stays_within(corners, silhouette.width, silhouette.rows.size)
    and is_convex(corners)
    and every i, corner in corners {
      faces_silhouette(corner, corners[next(i, corners.size)], silhouette)
    }
}

spec fn faces_silhouette(a: Point, b: Point, silhouette: Silhouette) -> Bool {
  every y, row in silhouette.rows {
    if row is some(span) {
      faces_pixel(a, b, span.left, y) and faces_pixel(a, b, span.right - 1, y)
    }
  }
}

pub fn is_safe(corners: [Point], silhouette: Silhouette) -> Bool {
  claim every frame: Mask {
    if result and silhouette.covers(frame) { is_safe_for(corners, frame) }
  }

  // It never stops the program over a good outline.
  claim if encloses(corners, silhouette) { result }

  for start in 0..corners.size {
    end = if start + 1 == corners.size { 0 } else { start + 1 }
    if not clears_other_corners(corners, start, end) { return false }
    if not clears_silhouette(corners[start], corners[end], silhouette) { return false }
  }

  corners.size >= 3 and corners.all(corner => {
    0 <= corner.x <= silhouette.width and 0 <= corner.y <= silhouette.rows.size
  })
}

fn clears_other_corners(corners: [Point], start: Size, end: Size) -> Bool {
  proved require start < corners.size and end == next(start, corners.size)
  claim result == faces_other_corners(corners, start)

  for i, corner in corners {
    if i != start and i != end and turn(corners[start], corners[end], corner) <= 0 { return false }
  }

  true
}

fn clears_silhouette(a: Point, b: Point, silhouette: Silhouette) -> Bool {
  claim every frame: Mask {
    if result and silhouette.covers(frame) { faces_frame(a, b, frame) }
  }

  for y, row in silhouette.rows {
    if row is some(span) and not clears_span(a, b, span, y) { return false }
  }

  true
}

// Testing a span's own four corners settles all the pixels in it.
fn clears_span(a: Point, b: Point, span: Span, y: Size) -> Bool {
  claim if result {
    every x in span.left..span.right { faces_pixel(a, b, x, y) }
  }

  turn(a, b, Point { x: span.left, y }) >= 0
    and turn(a, b, Point { x: span.right, y }) >= 0
    and turn(a, b, Point { x: span.left, y: y + 1 }) >= 0
    and turn(a, b, Point { x: span.right, y: y + 1 }) >= 0
}
