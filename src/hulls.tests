import ./helpers { Pixel, Pixels, merged, small_mask, small_size }

test "an edge is allowed just if no corner of the hull is outside it" (
  pixels: Pixels,
  from: Pixel,
) {
  corners = merged([small_mask(pixels)]).hull()
  hull = Hull(corners)
  a = Point { x: from.x, y: from.y }
  for y in 0..=small_size {
    for x in 0..=small_size {
      b = Point { x, y }
      expect hull.allows_edge(a, b) == (a != b and corners.all(corner => turn(a, b, corner) >= 0))
    }
  }
}
