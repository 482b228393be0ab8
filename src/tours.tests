import ./helpers { points }

const bounds = Rectangle { left: 0, top: 0, right: 12, bottom: 12 }

fn smallest(skin: [Point], corners: Size) -> List<Point> {
  found = around(skin, bounds).filter(outline => outline.size == corners)
  best = found.min_by(outline => geometry.area(outline)) else panic("there's no such tour")
  best.sorted_by(corner => (corner.y, corner.x))
}

test "with corners enough, a tour follows the skin" {
  skin = points([(1, 1), (3, 1), (3, 8), (9, 8), (9, 10), (1, 10)])
  expect smallest(skin, 6) == skin.sorted_by(corner => (corner.y, corner.x))
}

test "with fewer, it extends edges to where they meet, and keeps the dent" {
  blunt_arrow = points([(2, 2), (6, 6), (10, 2), (10, 4), (7, 10), (5, 10), (2, 4)])
  expect smallest(blunt_arrow, 4) == points([(0, 0), (12, 0), (6, 6), (6, 12)])
}
