import ./helpers { points }

expect area(Rectangle { left: 1, top: 1, right: 4, bottom: 3 }.corners()) == 12
expect area(points([(0, 0), (1, 0), (0, 1)])) == 1
expect convex_hull([]).is_empty()

test "a hull drops points that are inside, repeated or in line" {
  scattered = points([(1, 1), (0, 4), (2, 2), (4, 0), (0, 0), (2, 0), (4, 0)])
  expect convex_hull(scattered) == points([(0, 0), (4, 0), (0, 4)])
}

type Coordinate = Int where 0 <= it <= 9

test "a hull is made of the given points, and surrounds them all" (
  pairs: List<(Coordinate, Coordinate)>,
) {
  given = points([(4, 4), (5, 4), (4, 5)]) + pairs.map(((x, y)) => Point { x, y })
  hull = convex_hull(given)
  expect hull.size >= 3
  for i, corner in hull {
    next = corner_at(hull, i + 1)
    expect given.has(corner)
    expect given.all(point => turn(corner, next, point) >= 0)
    expect turn(corner, next, corner_at(hull, i + 2)) > 0
  }
}

test "an area agrees with a count of the grid's points, by Pick's theorem" (
  pairs: List<(Coordinate, Coordinate)>,
) {
  hull = convex_hull(points([(4, 4), (5, 4), (4, 5)]) + pairs.map(((x, y)) => Point { x, y }))
  var inside = 0, on_edge = 0
  for y in 0..=9 {
    for x in 0..=9 {
      turns = List.filled_by(hull.size, i => turn(hull[i], corner_at(hull, i + 1), Point { x, y }))
      if turns.all(each => each > 0) { inside += 1 }
      if turns.min() == 0 { on_edge += 1 }
    }
  }

  expect area(hull) == 2 * inside + on_edge - 2
}
