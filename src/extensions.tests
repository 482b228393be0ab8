import ./helpers { Pixels, merged, points, small_mask, small_size }

fn square(size: Int) -> Rectangle { Rectangle { left: 0, top: 0, right: size, bottom: size } }

test "edges that meet on the grid are extended to that point" {
  corners = points([(2, 0), (6, 0), (6, 6), (0, 6), (0, 3)])
  apex = Point { x: 0, y: 0 }
  expect gap_at(corners, 4).apex(square(6)) == apex
  expect added_area(corners, 4, apex) == 6
  expect extended_to(corners, apex) == square(6).corners()
}

test "edges that meet off the grid are extended past that point, if there's room" {
  corners = points([(0, 0), (3, 0), (3, 1), (0, 3)])  // They meet at x = 4.5.
  expect gap_at(corners, 1).apex(square(5)) == Point { x: 5, y: 0 }
  expect gap_at(corners, 1).apex(square(4)) is none
}

test "edges that are parallel or spread apart have no apex" {
  corners = points([(10, 10), (13, 10), (13, 11), (10, 13)])
  expect gap_at(corners, each(0, 2, 3)).apex(square(50)) is none
}

test "no point on the grid is a better apex, and its area is tracked exactly" (pixels: Pixels) {
  corners = merged([small_mask(pixels)]).hull()
  for edge in 0..corners.size {
    gap = gap_at(corners, edge)
    var possible = List<Point>()
    for y in 0..=small_size {
      for x in 0..=small_size {
        p = Point { x, y }
        if turn(gap.a, gap.b, p) <= 0 and turn(gap.c, gap.d, p) <= 0 and turn(gap.b, gap.c, p) < 0 {
          possible.push(p)
        }
      }
    }

    found = gap.apex(square(small_size))
    expect found == possible.min_by(p => turn(gap.a, p, gap.d))
    apex = found else continue
    extended = extended_to(corners, apex)
    expect extended.size < corners.size
    expect geometry.area(extended) == geometry.area(corners) + added_area(corners, edge, apex)
  }
}
