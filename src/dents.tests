import random
import ./helpers {
  Pixels, area_within, drawn_mask, mask_where, merged, oriented, points, small_mask, small_size,
}
import ./ideal
import ./polygons { crosses_itself, holds_pixel, is_split_into }
import ./safety
import ./triangles

fn found_for(mask: Mask) -> List<Outline> {
  silhouette = merged([mask])
  candidates(mask, silhouette, outlines.candidates(silhouette))
}

fn tightest(rows: Str) -> List<Point> {
  found_for(drawn_mask(rows)).min_by(outline => outline.area)?.corners else []
}

expect found_for(drawn_mask("... ...")).is_empty()

test "one piece gets its very edge, whatever is in its holes" {
  expect tightest(
    each(".#####. .#...#. .#.#.## .#...## .######", ".#####. .#####. .###### .###### .######")
  ) == points([(1, 0), (6, 0), (6, 2), (7, 2), (7, 5), (1, 5)])
}

test "a hole is filled even if its walls meet at just their corners" {
  expect tightest(".#. #.# .#.") == tightest(".#. ### .#.") and tightest(".#. #.# .#.").size == 12
}

test "an edge may have 32 corners, and no more" {
  expect tightest("#.#.#.#.#.#.#.# ###############").size == 32
  expect tightest("#.#.#.#.#.#.#.#. ################").size <= 32
}

test "every outline is safe, starts at its top left, and can be split" (pixels: Pixels) {
  set_time_limit(120s)
  mask = small_mask(pixels)
  for outline in found_for(mask) {
    corners = outline.corners
    expect 4 <= corners.size <= 32 and safety.is_safe_with_dents(corners, mask)
    expect not crosses_itself(corners) and pixels.all(each => holds_pixel(corners, each.x, each.y))
    expect corners.all(corner => (corner.y, corner.x) >= (corners[0].y, corners[0].x))
    expect is_split_into(corners, triangles.split(corners), small_size)
  }
}

// The most pixels that each may take with 8 and 12 corners, as drawn in 128x128, and when it's
// enlarged five times. An enlarged pixel counts as one. The last column is for 12 corners and no
// dents.
table Shape | as_drawn: (Int, Int) | enlarged: (Int, Int) | convex: Int {
  sword     | (2452, 1799)         | (2680, 1980)         | 5158
  crescent  | (5282, 4629)         | (5760, 5040)         | 8602
  star      | (3202, 2641)         | (3460, 2910)         | 7441
  sparks    | (3470, 2964)         | (3740, 3240)         | 5535
}

fn Shape.shows(self, x: Int, y: Int) -> Bool {
  (across, down) = ((x - 64).abs(), (y - 64).abs())
  match self {
    :sword => 8 <= min(x, y)
      and max(x, y) <= 119
      and ((x - y).abs() <= 5 or ((x + y - 180).abs() <= 5 and (x - y).abs() <= 40))
    :crescent => is_in_disc(x - 64, y - 64, 60) and not is_in_disc(x - 90, y - 64, 55)
    :star => across + 5 * down <= 60 or 5 * across + down <= 60
    :sparks => is_in_disc(x - 24, y - 30, 20) or is_in_disc(x - 100, y - 96, 20)
  }
}

fn is_in_disc(x: Int, y: Int, radius: Int) -> Bool { x * x + y * y <= radius * radius }

test "a sword, a crescent, a star and sparks are as tight as README.md says, whichever way they face" {
  set_time_limit(120s)
  shape = each(Shape.all)
  mask = oriented(mask_where(128, 128, (x, y) => shape.shows(x, y)), each(0..8))
  found = found_for(mask)
  expect found.all(outline => safety.is_safe_with_dents(outline.corners, mask))
  expect area_within(found, 8) <= 2 * shape.as_drawn.0
  expect area_within(found, 12) <= 2 * shape.as_drawn.1
  expect area_within(outlines.candidates(merged([mask])), 12) <= 2 * shape.convex
}

test "a sword, a crescent, a star and sparks are nearly as tight at five times the size" {
  set_time_limit(120s)
  shape = each(Shape.all)
  found = found_for(mask_where(640, 640, (x, y) => shape.shows(x / 5, y / 5)))
  expect area_within(found, 8) <= 2 * 25 * shape.enlarged.0
  expect area_within(found, 12) <= 2 * 25 * shape.enlarged.1
}

test "40 scatters of 6x6 pixels get the smallest outlines possible with four and five corners" {
  set_time_limit(120s)
  var rng = random.new(each(0..40))
  mask = mask_where(6, 6, (x, y) => rng.chance(0.15) or (x, y) == (2, 3))
  found = found_for(mask) + outlines.candidates(merged([mask]))
  var smallest = 72
  for corners in 3..=5 {
    smallest = min(smallest, ideal.smallest_with_dents(mask, corners) else smallest)
    if corners > 3 { expect area_within(found, corners) == smallest }
  }
}

// Whether each pixel is visible, or can't be reached from outside. A blank border is added.
fn with_holes_filled(mask: Mask) -> List<List<Bool>> {
  var filled = List.filled(mask.rows.size + 2, List.filled(mask.width + 2, true))
  var reached: List<(Int, Int)> = [(0, 0)]
  while reached.pop() is some((x, y)) {
    if filled.get(y)?.get(x) != true or mask.rows.get(y - 1)?.get(x - 1) == true { continue }
    filled[y][x] = false
    reached += [(x - 1, y), (x + 1, y), (x, y - 1), (x, y + 1)]
  }

  filled
}

test "any one piece whose edge has up to 32 corners and never touches itself gets that edge" {
  set_time_limit(120s)
  var rng = random.new(1), tried = 0
  while tried < 50 {
    mask = mask_where(7, 6, (_, _) => rng.chance(0.75))
    filled = with_holes_filled(mask)

    // One loop turns outward four times more than inward, and each other piece adds four.
    var outward = 0, inward = 0, touches = 0
    for y in 0..7 {
      for x in 0..8 {
        around = [filled[y][x], filled[y][x + 1], filled[y + 1][x], filled[y + 1][x + 1]]
        count = around.count(is_inside => is_inside)
        outward += Int(count == 1)
        inward += Int(count == 3)
        touches += Int(count == 2 and around[0] == around[3])
      }
    }

    if touches > 0 or outward - inward != 4 or outward + inward > 32 { continue }
    area = 2 * filled.sum(row => row.count(is_inside => is_inside))
    expect area_within(found_for(mask), outward + inward) == area
    tried += 1
  }
}

test "a thin X from corner to corner gets a dent on each side" {
  size = each(64, 128, 600)
  cross = mask_where(size, size, (x, y) => (x - y).abs() < 2 or (x + y - size).abs() < 2)

  // A missed dent would add a quarter of the square.
  expect area_within(found_for(cross), 16) <= 2 * 9 * size
}

// A ring that fills its sprite, with some rows blanked in its right half.
fn cut_ring(size: Size, thickness: F64, first_blank: Int, blank_rows: Size) -> Mask {
  radius = F64(size) / 2.0
  mask_where(size, size, (x, y) => {
    distance = (F64(x) + 0.5 - radius).hypot(F64(y) + 0.5 - radius)
    is_gap = 2 * x >= size and first_blank <= y < first_blank + blank_rows
    radius - thickness <= distance <= radius and not is_gap
  })
}

test "a narrow gap opens the hollow of a large ring" {
  set_time_limit(120s)
  (size, first_blank, blank_rows, limit) =
    each((512, 257, 2, 54_000), (512, 256, 2, 54_000), (1024, 513, 6, 215_000))
  ring = cut_ring(size, F64(size) / 20.0, first_blank, blank_rows)
  expect area_within(found_for(ring), 32) <= 2 * limit
}

test "a narrow gap opens a ring's hollow even where every tour would touch itself" {
  (size, thickness, first_blank) = each((100, 5.0, 38), (200, 4.0, 39))
  ring = oriented(cut_ring(size, thickness, first_blank, 2), each(0..8))

  // With its hollow, the ring would take over three quarters of the square.
  expect area_within(found_for(ring), 32) <= 2 * size * size / 4
}

test "two or three sparks get a tight outline of six corners, in every orientation" {
  three: List<(Int, Int, Int)> = [(33, 17, 12), (10, 95, 9), (58, 45, 19)]
  two: List<(Int, Int, Int)> = [(38, 18, 17), (111, 109, 14)]
  (discs, limit) = each((three, 3260), (two, 3420))
  mask =
    mask_where(128, 128, (x, y) => discs.any(((a, b, radius)) => is_in_disc(x - a, y - b, radius)))
  expect area_within(found_for(oriented(mask, each(0..8))), 6) <= 2 * limit
}

test "sparks whose best neck is an elbow outside their hull get a tight outline of six corners" {
  mask = mask_where(128, 128, (x, y) => {
    is_in_disc(x - 7, y - 118, 7)
      or is_in_disc(x - 97, y - 19, 13)
      or is_in_disc(x - 101, y - 42, 7)
  })

  // The smallest known has 2651.5, and orientations may differ by 10%.
  expect area_within(found_for(oriented(mask, each(0..8))), 6) <= 2 * 2916
}
