import ./helpers { drawn, points }

fn accepts(pairs: [(Int, Int)]) -> Bool { is_safe(points(pairs), drawn("##.. #... .... ....")) }

test "an outline may touch the pixels and the rectangle" {
  expect accepts([(0, 0), (3, 0), (0, 3)])
  expect accepts([(0, 0), (4, 0), (4, 4), (0, 4)])
}

test "an outline that holds a pixel's center but clips its corner is unsafe" {
  expect not accepts([(0, 0), (2, 0), (0, 4)])
}

test "an outline that leaves the rectangle is unsafe" {
  expect not accepts([(0, 0), (5, 0), (0, 3)])
  expect not accepts([(0, -1), (4, 0), (0, 3)])
}

test "an outline that crosses itself is unsafe, even if it always turns the same way" {
  expect not accepts([(0, 0), (4, 0), (0, 4), (4, 4)])
  expect not accepts([(0, 0), (3, 0), (0, 3), (0, 0), (4, 0), (0, 4)])
}

test "an outline needs three corners" {
  expect not accepts([])
  expect not accepts([(0, 0)])
}
