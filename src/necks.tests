import ./geometry { Rectangle }

fn square(left: Int, top: Int) -> List<Point> {
  Rectangle { left, top, right: left + 10, bottom: top + 10 }.corners()
}

expect routes([square(0, 0)]).is_empty()

test "two pieces are joined along each side, and crosswise both ways" {
  found = routes([square(0, 0), square(50, 0)])
  expect found.map(route => (route[0].from.y, route[0].to.y)) == [(9, 9), (9, 1), (1, 9), (1, 1)]
}

test "three pieces have 24 routes, and each reaches all three" {
  pieces = [square(0, 0), square(50, 20), square(20, 60)]
  found = routes(pieces)
  expect Set.of(found).size == 24
  for route in found {
    ends = [route[0].from, route[0].to, route[1].to]
    expect pieces.all(piece => ends.any(end => end.distance_to(piece[0]) < 10.0))
  }
}
