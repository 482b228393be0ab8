// The same rules for an outline that may turn inward, and the check that such an outline passes.
part of safety

pub spec fn is_safe_with_dents_for(corners: [Point], frame: Mask) -> Bool {
  stays_within(corners, frame.width, frame.rows.size)
    and is_simple(corners)
    and every y, row in frame.rows { surrounds_row(corners, row, y) }
}

// The outline turns at each corner, and no point of one edge is on another. As in
// `never_crosses_itself`, an edge counts its first corner and not its last.
spec fn is_simple(corners: [Point]) -> Bool {
  corners.size >= 3 and every i in 0..corners.size {
    every j in 0..corners.size { are_separate(corners, i, j) }
  }
}

spec fn are_separate(corners: [Point], i: Int, j: Int) -> Bool {
  require 0 <= i < corners.size and 0 <= j < corners.size

  (a, b) = (corners[i], corners[next(i, corners.size)])
  (c, d) = (corners[j], corners[next(j, corners.size)])
  i == j or (never_meet(a, b, c, d) and (j != next(i, corners.size) or side(a, b, d.x, d.y) != 0))
}

spec fn never_meet(a: Point, b: Point, c: Point, d: Point) -> Bool {
  every s: Int, t: Int, parts: Int {
    if 0 <= s < parts and 0 <= t < parts { not meet_at(a, b, c, d, s, t, parts) }
  }
}

spec fn meet_at(a: Point, b: Point, c: Point, d: Point, s: Int, t: Int, parts: Int) -> Bool {
  along(a.x, b.x, s, parts) == along(c.x, d.x, t, parts)
    and along(a.y, b.y, s, parts) == along(c.y, d.y, t, parts)
}

spec fn surrounds_row(corners: [Point], row: [Bool], y: Int) -> Bool {
  every x, is_visible in row {
    if is_visible { surrounds_pixel(corners, x, y) }
  }
}

// The outline goes once around every point inside the pixel's square, clockwise.
spec fn surrounds_pixel(corners: [Point], x: Int, y: Int) -> Bool {
  every spot: Spot {
    if is_in_pixel(spot, x, y) { winding(corners, spot) == 1 }
  }
}

spec fn is_in_pixel(spot: Spot, x: Int, y: Int) -> Bool {
  x * spot.parts < spot.x < (x + 1) * spot.parts and y * spot.parts < spot.y < (y + 1) * spot.parts
}

pub fn is_safe_with_dents(corners: [Point], mask: Mask) -> Bool {
  claim every frame: Mask {
    if result and mask.covers(frame) { is_safe_with_dents_for(corners, frame) }
  }

  if not corners.all(corner => 0 <= corner.x <= mask.width and 0 <= corner.y <= mask.rows.size) {
    return false
  }

  if not avoids_itself(corners) { return false }
  for y, row in mask.rows {
    if not holds_row(corners, row, y) { return false }
  }

  true
}

fn avoids_itself(corners: [Point]) -> Bool {
  claim if result { is_simple(corners) }

  for i in 0..corners.size {
    for j in 0..corners.size {
      if not avoid_each_other(corners, i, j) { return false }
    }
  }

  corners.size >= 3
}

// Takes two edges by their first corners.
fn avoid_each_other(corners: [Point], i: Size, j: Size) -> Bool {
  proved require i < corners.size and j < corners.size
  claim if result { are_separate(corners, i, j) }

  after_i = if i + 1 == corners.size { 0 } else { i + 1 }
  after_j = if j + 1 == corners.size { 0 } else { j + 1 }
  (a, b, c, d) = (corners[i], corners[after_i], corners[j], corners[after_j])
  if i == j { return true }

  are_clear = if j == after_i {
    turn(a, b, d) != 0
  } else if i == after_j {
    turn(c, d, b) != 0
  } else {
    are_apart(a, b, c, d)
  }

  if not are_clear { return false }
  proof edges_never_meet(a, b, c, d)
  true
}

fn holds_row(corners: [Point], row: [Bool], y: Size) -> Bool {
  claim if result { surrounds_row(corners, row, y) }

  for x, is_visible in row {
    if is_visible and not holds_pixel(corners, x, y) { return false }
  }

  true
}

fn holds_pixel(corners: [Point], x: Size, y: Size) -> Bool {
  claim if result { surrounds_pixel(corners, x, y) }

  if corners.is_empty() { return false }
  var turns = 0
  for i in 1..corners.size {
    invariant every spot: Spot {
      if is_in_pixel(spot, x, y) { turns == crossings(corners, i - 1, spot) }
    }

    turns += passing(corners[i - 1], corners[i], x, y) else return false
  }

  turns + (passing(corners[corners.size - 1], corners[0], x, y) else return false) == 1
}

// It's 1 if the edge passes down on the pixel's right, -1 if it passes up there, and none if it
// cuts the pixel.
fn passing(a: Point, b: Point, x: Size, y: Size) -> Int? {
  claim if result is some(count) {
    every spot: Spot {
      if is_in_pixel(spot, x, y) { crossing(a, b, spot) == count }
    }
  }

  if (a.y <= y) == (b.y <= y) { return 0 }

  prove every spot: Spot {
    if is_in_pixel(spot, x, y) { passes_like_pixel(a, b, spot, x, y) }
  } by {
    spot_follows_pixel(a, b, spot, x, y)
  }

  pixel = Span { left: x, right: x + 1 }
  if clears_span(a, b, pixel, y) {
    return if a.y < b.y { 1 } else { 0 }
  }

  if clears_span(b, a, pixel, y) {
    return if a.y < b.y { 0 } else { -1 }
  }

  none
}
