import ./helpers { mask_where }

// The cells across, in each resolution for a bar that has a gap in it.
fn tried_on_bar(length: Size, gap: Size) -> List<Int> {
  tally = Tally(mask_where(length, 1, (x, _) => not (5 <= x < 5 + gap)))
  to_try(tally, Rectangle { left: 0, top: 0, right: length, bottom: 1 })
    .map(each => each.cells_across)
}

test "a small sprite starts in single pixels, and its cells double until there's one" {
  expect tried_on_bar(20, gap: each(0, 2)) == [20, 10, 5, 2, 1]
}

test "a large sprite starts in single pixels only if it has a narrow gap, and isn't too large" {
  expect tried_on_bar(1024, gap: each(1, 11))[..2] == [1024, 256]
  expect tried_on_bar(1024, gap: each(0, 12))[0] == 256
  expect tried_on_bar(1025, gap: 2)[0] == 256
}
