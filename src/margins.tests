import ./helpers { Pixel, drawn_mask, mask_where, small_size }

test "a margin reaches as far on the diagonals as it does across and down" {
  expect padded(drawn_mask("..... ..... ..#.. ..... ....."), 1)
    == drawn_mask("..... .###. .###. .###. .....")
}

test "a margin stops at the border, and is whole on its other sides" {
  expect padded(drawn_mask("..... #.... ..... ..... ....."), 2)
    == drawn_mask("###.. ###.. ###.. ###.. .....")
}

test "margins close a gap only if they meet" {
  expect padded(drawn_mask("#..#...#"), 1) == drawn_mask("#####.##")
}

test "a very wide margin fills the frame, unless that's blank" {
  padding = each(2, 3, Int.max_value())
  expect padded(drawn_mask("... ..#"), padding) == drawn_mask("### ###")
  expect padded(drawn_mask("... ..."), padding) == drawn_mask("... ...")
}

type Side = Int where 1 <= it <= small_size

test "a padded frame is a square around each visible pixel" (
  pixels: List<Pixel>,
  width: Side,
  height: Side,
) {
  visible = pixels.map(pixel => (pixel.x % width, pixel.y % height))
  frame = mask_where(width, height, (x, y) => visible.has((x, y)))
  for padding in 0..=small_size {
    expect padded(frame, padding) == mask_where(width, height, (x, y) => {
      visible.any(((u, v)) => u - padding <= x <= u + padding and v - padding <= y <= v + padding)
    })
  }
}
