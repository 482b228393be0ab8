import ./helpers { Pixel, Pixels, merged, small_mask, small_size }

test "an edge is allowed just if no corner of the hull is outside it" (
  pixels: Pixels,
  from: Pixel,
) {
  corners = merged([small_mask(pixels)]).hull()
  hull = Hull(corners)
  a = Point { x: from.x, y: from.y }
  for y in 0..=small_size {
    for x in 0..=small_size {
      b = Point { x, y }
      expect hull.allows_edge(a, b) == (a != b and corners.all(corner => turn(a, b, corner) >= 0))
    }
  }
}

test "a point that isn't inside has an allowed edge to each of its contacts" (
  pixels: Pixels,
  at: Pixel,
) {
  corners = merged([small_mask(pixels)]).hull()
  hull = Hull(corners)
  point = Point { x: at.x, y: at.y }
  if corners.any(corner => hull.allows_edge(point, corner)) {
    Contacts { before, after } = hull.contacts(point)
    expect corners.has(before) and hull.allows_edge(before, point)
    expect corners.has(after) and hull.allows_edge(point, after)
  }
}
