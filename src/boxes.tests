import ./helpers { drawn, points }

test "the deepest cuts come first, and a visible corner isn't cut" {
  boxes = cut_boxes(drawn("..... ..### .#### .###. .##..").hull())
  expect boxes[0] == points([(1, 1), (5, 1), (5, 3), (3, 5), (1, 5)])
  expect boxes[each(1..4)] == points([(2, 1), (5, 1), (5, 3), (3, 5), (1, 5), (1, 2)])
}
