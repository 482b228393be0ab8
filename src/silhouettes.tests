import ./helpers { Pixels, drawn, merged, points, small_mask }

expect drawn("... ...").hull().is_empty()

test "the hull goes around whole pixels" {
  expect drawn("... .#.").hull() == points([(1, 1), (2, 1), (2, 2), (1, 2)])
}

test "frames are merged" {
  var silhouette = drawn("#.. ... ...")
  silhouette.add_frame(masks.parse("..#\n...\n.#."))
  expect silhouette == drawn("### ... .#.")
  expect silhouette.hull() == points([(0, 0), (3, 0), (3, 1), (2, 3), (1, 3), (0, 1)])
}

test "a frame of another size is refused" {
  var silhouette = drawn("#. ..")
  expect silhouette.add_frame(masks.parse(each("##", "#\n#"))) fails WrongSize {}
}

test "merged frames are the same as one frame with all their pixels" (frames: [Pixels; 3]) {
  expect merged(frames.map(pixels => small_mask(pixels)))
    == merged([small_mask(frames[0] + frames[1] + frames[2])])
}
