import ./helpers { points }

test "the smallest dent is filled first, and stairs become one slope" {
  stairs = points([(0, 0), (1, 0), (1, 1), (2, 1), (2, 3), (4, 3), (4, 4), (0, 4)])
  expect smoothed(stairs, 2) == stairs
  expect smoothed(stairs, 1) == points([(0, 0), (1, 0), (2, 1), (2, 3), (4, 3), (4, 4), (0, 4)])
  expect smoothed(stairs, 0) == points([(0, 0), (1, 0), (4, 3), (4, 4), (0, 4)])
}
