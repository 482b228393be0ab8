import random
import ./helpers { Pixels, drawn_mask, merged, points, small_mask }
import ./masks { Mask }
import ./safety

fn skins_of(mask: Mask) -> List<List<Point>> { around(Tally(mask), merged([mask]).hull()).skins }

test "one piece has one skin, which is its edge" {
  expect skins_of(drawn_mask("..... .#.#. .###."))
    == [points([(1, 1), (2, 1), (2, 2), (3, 2), (3, 1), (4, 1), (4, 3), (1, 3)])]
}

test "two pieces are joined across their narrowest gap, and along their hull" {
  mask = drawn_mask("#.......# #.......# ###...### #.......# #.......#")
  expect skins_of(mask).map(skin => geometry.area(skin) / 2) == [17, 21]
}

test "a skin holds every piece, and never touches itself" (pixels: Pixels) {
  mask = small_mask(pixels)
  expect skins_of(mask).all(skin => safety.is_safe_with_dents(skin, mask))
}

test "the skin for each route holds every piece, and never touches itself" (pixels: Pixels) {
  mask = small_mask(pixels)
  expect by_route(Tally(mask), merged([mask]).hull())
    .all(skin => safety.is_safe_with_dents(skin, mask))
}

test "the skin of a large or ragged sprite, which is carved in larger cells, is safe" {
  (width, height) = each((300, 301), (2, 999), (999, 3), (100, 100))
  var rng = random.new(1)
  chance = each(0.002, 0.1, 0.5)
  mask = Mask {
    width,
    rows: List.filled_by(height, _ => List.filled_by(width, _ => rng.chance(chance))),
  }

  expect skins_of(mask).all(skin => safety.is_safe_with_dents(skin, mask))
}
