import ./helpers { Pixels, drawn_mask, merged, points, small_mask, small_size }
import ./polygons { crosses_itself, holds_pixel, is_split_into }
import ./safety
import ./triangles

fn found_for(mask: Mask) -> List<Outline> { candidates(mask, outlines.candidates(merged([mask]))) }

fn tightest(rows: Str) -> List<Point> {
  found_for(drawn_mask(rows)).min_by(outline => outline.area)?.corners else []
}

expect found_for(drawn_mask("... ...")).is_empty()

test "one piece gets its very edge, whatever is in its holes" {
  expect tightest(
    each(".#####. .#...#. .#.#.## .#...## .######", ".#####. .#####. .###### .###### .######")
  ) == points([(1, 0), (6, 0), (6, 2), (7, 2), (7, 5), (1, 5)])
}

test "a hole is filled even if its walls meet at just their corners" {
  expect tightest(".#. #.# .#.") == tightest(".#. ### .#.") and tightest(".#. #.# .#.").size == 12
}

test "an edge may have 32 corners, and no more" {
  expect tightest("#.#.#.#.#.#.#.# ###############").size == 32
  expect tightest("#.#.#.#.#.#.#.#. ################").size <= 32
}

test "every outline is safe, starts at its top left, and can be split" (pixels: Pixels) {
  set_time_limit(120s)
  mask = small_mask(pixels)
  for outline in found_for(mask) {
    corners = outline.corners
    expect 4 <= corners.size <= 32 and safety.is_safe_with_dents(corners, mask)
    expect not crosses_itself(corners) and pixels.all(each => holds_pixel(corners, each.x, each.y))
    expect corners.all(corner => (corner.y, corner.x) >= (corners[0].y, corners[0].x))
    expect is_split_into(corners, triangles.split(corners), small_size)
  }
}
