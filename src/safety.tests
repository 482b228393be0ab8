import ./helpers { drawn, drawn_mask, points }

fn accepts(pairs: [(Int, Int)]) -> Bool { is_safe(points(pairs), drawn("##.. #... .... ....")) }

test "an outline may touch the pixels and the rectangle" {
  expect accepts([(0, 0), (3, 0), (0, 3)])
  expect accepts([(0, 0), (4, 0), (4, 4), (0, 4)])
}

test "an outline that holds a pixel's center but clips its corner is unsafe" {
  expect not accepts([(0, 0), (2, 0), (0, 4)])
}

test "an outline that leaves the rectangle is unsafe" {
  expect not accepts([(0, 0), (5, 0), (0, 3)])
  expect not accepts([(0, -1), (4, 0), (0, 3)])
}

test "an outline that crosses itself is unsafe, even if it always turns the same way" {
  expect not accepts([(0, 0), (4, 0), (0, 4), (4, 4)])
  expect not accepts([(0, 0), (3, 0), (0, 3), (0, 0), (4, 0), (0, 4)])
}

test "an outline needs three corners" {
  expect not accepts([])
  expect not accepts([(0, 0)])
}

fn accepts_dented(pairs: [(Int, Int)]) -> Bool {
  is_safe_with_dents(points(pairs), drawn_mask("#..# #... .... ...."))
}

test "a dented outline may touch the pixels and the rectangle" {
  expect accepts_dented([(0, 0), (1, 0), (1, 2), (3, 0), (4, 0), (4, 4), (0, 4)])
}

test "a dent that clips a pixel's corner is unsafe" {
  expect not accepts_dented([(0, 0), (2, 2), (3, 0), (4, 0), (4, 4), (0, 4)])
}

test "a dented outline that leaves out a whole piece is unsafe" {
  expect not accepts_dented([(0, 0), (1, 0), (1, 2), (4, 2), (4, 4), (0, 4)])
}

test "a dented outline that touches or crosses itself is unsafe" {
  expect accepts_dented([(0, 0), (1, 0), (2, 3), (3, 0), (4, 0), (4, 4), (0, 4)])
  expect not accepts_dented([(0, 0), (1, 0), (2, 4), (3, 0), (4, 0), (4, 4), (0, 4)])
  expect not accepts_dented([(0, 0), (1, 0), (2, 4), (3, 0), (4, 0), (4, 3), (0, 3)])
}

test "a dented outline has to run clockwise, turn at each corner and stay in the rectangle" {
  expect not accepts_dented([(0, 0), (0, 4), (4, 4), (4, 0)])
  expect not accepts_dented([(0, 0), (2, 0), (4, 0), (4, 4), (0, 4)])
  expect not accepts_dented([(0, 0), (1, 0), (2, 3), (3, 0), (4, 0), (4, 5), (0, 4)])
  expect not accepts_dented([])
}
