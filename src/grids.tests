import ./helpers { drawn_mask, points }

fn grid_of(rows: Str, cells_across: Size) -> Grid {
  tally = Tally(drawn_mask(rows))
  Grid(tally, Rectangle { left: 0, top: 0, right: tally.width, bottom: tally.height }, cells_across)
}

test "the largest piece comes first" {
  expect grid_of("#..## ...##", 99).pieces()
    == [points([(3, 0), (5, 0), (5, 2), (3, 2)]), points([(0, 0), (1, 0), (1, 1), (0, 1)])]
}

test "cells of several pixels can join two pieces" {
  expect grid_of("#..#", 4).pieces().size == 2 and grid_of("#..#", 2).pieces().size == 1
}
