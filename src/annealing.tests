import ./helpers { Pixel, Pixels, drawn_mask, points, small_mask, small_size }
import ./geometry { Rectangle, area }
import ./safety

test "a loose dent is pulled into the corner of an L" {
  tally = Tally(drawn_mask("#..... #..... #..... ######"))
  var annealer = Annealer(tally)
  loose = points([(0, 0), (2, 0), (3, 2), (6, 2), (6, 4), (0, 4)])
  expect annealer.tightened(loose, 200) == points([(0, 0), (1, 0), (1, 3), (6, 3), (6, 4), (0, 4)])
}

fn expect_safe_changes(pixels: [Pixel]) {
  mask = small_mask(pixels)
  tally = Tally(mask)
  var annealer = Annealer(tally)
  var corners = Rectangle { left: 0, top: 0, right: small_size, bottom: small_size }.corners()
  for change in [1, 1, 1, 1, -1, -1, -1] {
    found = if change > 0 {
      annealer.with_corner_more(corners)
    } else {
      annealer.with_corner_less(corners)
    }

    changed = found else continue
    expect changed.size == corners.size + change and safety.is_safe_with_dents(changed, mask)

    corners = annealer.tightened(changed, 20)
    expect corners.size == changed.size and area(corners) <= area(changed)
    expect safety.is_safe_with_dents(corners, mask)
  }
}

test "corners are added, moved and removed safely, and moving them adds no area" (pixels: Pixels) {
  expect_safe_changes(pixels)
}

test "corners are moved safely in an outline that comes down to a triangle" {
  expect_safe_changes([Pixel { x: 3, y: 3 }, Pixel { x: 3, y: 0 }])
}
