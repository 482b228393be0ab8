import ./helpers { drawn_mask, points }

fn tightest(rows: Str) -> List<Point> {
  candidates(drawn_mask(rows)).min_by(outline => outline.area)?.corners else []
}

expect candidates(drawn_mask("... ...")).is_empty()

test "one piece gets its very edge, whatever is in its holes" {
  expect tightest(
    each(".#####. .#...#. .#.#.## .#...## .######", ".#####. .#####. .###### .###### .######")
  ) == points([(1, 0), (6, 0), (6, 2), (7, 2), (7, 5), (1, 5)])
}

test "a hole is filled even if its walls meet at just their corners" {
  expect tightest(".#. #.# .#.") == tightest(".#. ### .#.") and tightest(".#. #.# .#.").size == 12
}

test "an edge may have 32 corners, and no more" {
  expect tightest("#.#.#.#.#.#.#.# ###############").size == 32
  expect tightest("#.#.#.#.#.#.#.#. ################").size <= 32
}
