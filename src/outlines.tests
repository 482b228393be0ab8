import ./helpers { Pixel, Pixels, area_within, drawn, merged, points, small_mask }
import ./ideal
import ./masks { Mask }
import ./safety
import ./shapes { disc, ellipses, oval, scatters, sticks, thick_stick }

test "a full or a blank sprite has only its rectangle" {
  expect candidates(drawn(each("### ###", "... ...")))
    == [Outline(points([(0, 0), (3, 0), (3, 2), (0, 2)]))]
}

test "a staircase has a triangle, if that fits in its rectangle" {
  expect candidates(drawn("###. ##.. #... ...."))[0].corners == points([(0, 0), (4, 0), (0, 4)])
  expect candidates(drawn("### ##. #.."))[0].corners.size == 4
}

test "a triangle is found even where the cheapest removals don't lead to it" {
  triangle = candidates(drawn("........ ........ .....#.. ........ .....#.. ......#."))[0]
  expect triangle.corners.size == 3 and triangle.area == 18
}

test "a disc has an outline for each small number of corners" {
  found = candidates(disc(each(32, 100)))
  expect found.first_items(5).map(outline => outline.corners.size) == [4, 5, 6, 7, 8]

  // A regular octagon covers 82.8% of its square.
  expect found[4].area * 100 <= found[0].area * 87
}

test "every candidate is safe, has the area that was tracked, and beats the one before" (
  pixels: Pixels,
) {
  silhouette = merged([small_mask(pixels)])
  found = candidates(silhouette)
  expect found[0].corners.size <= 4
  expect found.last() == Outline(silhouette.hull())
  for i, outline in found {
    expect safety.is_safe(outline.corners, silhouette)
    expect outline.area == geometry.area(outline.corners)
    if i > 0 {
      expect outline.corners.size > found[i - 1].corners.size and outline.area < found[i - 1].area
    }
  }
}

// An unsafe outline would stop the program, and nothing proves that the search never finds one.
test "every shape of 4x4 pixels gets only safe outlines, a trimmed margin and any border triangle" {
  var rows: List<List<Bool>> = [List.filled(4, false)]
  for left in 0..4 {
    for last in left..4 { rows.push(List.filled_by(4, x => x == left or x == last)) }
  }

  // What's between the ends of a row doesn't matter. Shape 0 is blank.
  for number in 1..rows.size.pow(4) {
    mask = Mask {
      width: 4,
      rows: List.filled_by(4, y => rows[number / rows.size.pow(y) % rows.size]),
    }

    silhouette = merged([mask])
    found = candidates(silhouette)
    expect found.all(outline => safety.is_safe(outline.corners, silhouette))
    expect trims_margin(found, mask)
    expect matches_border_triangle(found, mask)
  }
}

test "a blank margin is trimmed" (pixels: Pixels) {
  mask = small_mask(pixels)
  expect trims_margin(candidates(merged([mask])), mask)
}

test "a blank margin is trimmed even where no removal leads to so small an outline" {
  mask = small_mask([(10, 3), (5, 7), (1, 10), (0, 2)].map(((x, y)) => Pixel { x, y }))
  expect trims_margin(candidates(merged([mask])), mask)
}

fn trims_margin(found: [Outline], mask: Mask) -> Bool {
  columns = List.filled_by(mask.width, x => mask.rows.any(row => row[x]))
  trimmed = 2 * extent(columns) * extent(mask.rows.map(row => row.has(true)))
  found.any(outline => outline.corners.size <= 4 and outline.area <= trimmed)
}

// The distance from the first that's visible to the end of the last.
fn extent(visible: [Bool]) -> Int {
  (some(first), some(last)) =
    (visible.find(true), visible.find_last_where(each => each)) else return 0
  last + 1 - first
}

// How the search compares with the smallest outlines possible, for one limit on corners.
data Looseness {
  possible: Int = 0,  // how many shapes have such an outline
  missed: Int = 0,    // how many of those got none
  needed: Int = 0,    // the half pixels of the smallest outlines for the rest
  excess: Int = 0,    // the half pixels that the rest could have done without
  worst: Int = 0,     // the largest excess, in thousandths of the smallest outline
}

// Returns the looseness for each limit on corners, up to `most`.
fn looseness(shapes: [Mask], most: Size) -> List<Looseness> {
  var by_limit = List.filled(most + 1, Looseness {})
  for shape in shapes {
    found = candidates(merged([shape]))
    for limit, possible in ideal.smallest_areas(shape, most) {
      best = found.last_where(outline => outline.corners.size <= limit)
      if best is some(outline) { expect possible is some(area) and area <= outline.area }

      smallest = possible else continue
      edit tally = by_limit[limit]
      tally.possible += 1
      if best is some(outline) {
        tally.needed += smallest
        tally.excess += outline.area - smallest
        tally.worst = max(tally.worst, (outline.area - smallest) * 1000 / smallest)
      } else {
        tally.missed += 1
      }
    }
  }

  by_limit
}

test "200 scatters of pixels get the smallest outlines possible" {
  found = looseness(scatters(200), 8)[3..]
  expect found.map(each => each.possible) == [58, 200, 200, 200, 200, 200]
  expect found.all(each => each.missed == 0 and each.excess == 0)
}

// The limits here are the search's own results. Lower them when it gets better.
test "ellipses get outlines that are close to the smallest possible" {
  shapes = ellipses()
  expect shapes.all(shape => merged([shape]).hull().size > beam_corners)

  found = looseness(shapes, 24)[4..]
  expect found.all(each => each.possible == shapes.size and each.missed == 0 and each.worst <= 5)
  expect found.sum(each => each.excess) <= 20
}

// Each row has the fewest corners that extending edges finds, and its areas for that budget and the
// next ones. They're written out, so that this fails if extending edges gets looser too.
test "no scatter or ellipse gets more area than is recorded for extending edges alone" {
  recorded: List<(Int, List<Int>)> = [
    (4, [150, 101, 93, 89, 86]),
    (4, [88, 73, 63, 57, 56]),
    (4, [2]),
    (4, [56, 44, 35, 32]),
    (4, [28, 22, 19]),
    (4, [122, 104, 99, 95]),
    (4, [2]),
    (4, [104, 87, 80, 74, 72]),
    (4, [98, 89, 81, 73, 70]),
    (4, [34, 31, 27, 25]),
    (4, [80, 76, 73, 69, 65]),
    (3, [15, 12, 10, 8]),
    (4, [1800, 1736, 1672, 1608, 1544, 1540, 1536, 1532, 1528, 1524, 1520, 1516, 1512, 1511]),
    (4, [1768, 1687, 1606, 1570, 1534, 1525, 1516, 1512, 1508, 1504, 1500, 1499, 1498, 1497]),
    (4, [1944, 1823, 1702, 1666, 1630, 1612, 1594, 1585, 1576, 1573, 1570, 1567, 1564, 1562]),
    (4, [2400, 2204, 2008, 1983, 1958, 1933, 1908, 1904, 1900, 1896, 1892, 1888, 1884, 1883]),
  ]

  for i, shape in scatters(12) + ellipses() {
    found = candidates(merged([shape]))
    (fewest, areas) = recorded[i]
    for extra, area in areas { expect area_within(found, fewest + extra) <= area }
  }
}

// The box around the visible pixels, less its deepest cuts at 45 degrees.
fn cut_box_area(shape: Silhouette, cuts: Size) -> HalfPixels {
  var visible = List<(Int, Int)>()
  for y, row in shape.rows {
    span = row else continue
    visible += [(span.left, y), (span.right, y), (span.left, y + 1), (span.right, y + 1)]
  }

  depths = [(1, 1), (1, -1), (-1, 1), (-1, -1)].map(((x, y)) => {
    farthest(visible, x, 0) + farthest(visible, 0, y) - farthest(visible, x, y)
  })

  width = farthest(visible, 1, 0) + farthest(visible, -1, 0)
  height = farthest(visible, 0, 1) + farthest(visible, 0, -1)
  2 * width * height - depths.sorted().last_items(cuts).sum(depth => depth * depth)
}

fn farthest(visible: [(Int, Int)], right: Int, down: Int) -> Int {
  visible.map(((x, y)) => right * x + down * y).max() else panic("the shape is blank")
}

fn expect_within_cut_boxes(shape: Silhouette) {
  found = candidates(shape)
  expect found.all(outline => safety.is_safe(outline.corners, shape))
  for cuts in 0..=4 {
    expect area_within(found, 4 + cuts) <= cut_box_area(shape, cuts)
  }
}

type Diameter = Int where 1 <= it <= 200
type Margin = Int where 0 <= it <= 20

test "no round sprite gets more area than its cut box" (
  width: Diameter,
  height: Diameter,
  margin: Margin,
) {
  expect_within_cut_boxes(oval(width, height, margin))
}

// The savings are in thousandths, for four to eight corners.
test "large discs save what README.md says" {
  (radius, size, savings) =
    each((500, 1024, [46, 96, 144, 178, 209]), (2000, 4096, [46, 97, 147, 179, 210]))
  shape = oval(2 * radius, 2 * radius, size / 2 - radius)
  found = candidates(shape)
  for cuts, saving in savings {
    area = area_within(found, 4 + cuts)
    expect area <= cut_box_area(shape, cuts)
    expect (1000.0 - 500.0 * F64(area) / F64(size * size)).round() >= F64(saving)
  }
}

test "no scatter of pixels gets more area than its cut box" (pixels: Pixels) {
  expect_within_cut_boxes(merged([small_mask(pixels)]))
}

type Side = Int where 1 <= it <= 20

test "a sprite has a triangle whenever one on its border holds it" (
  width: Side,
  height: Side,
  pixels: Pixels,
) {
  var rows = List.filled(height, List.filled(width, false))
  for pixel in pixels { rows[pixel.y % height][pixel.x % width] = true }
  mask = Mask { width, rows }
  expect matches_border_triangle(candidates(merged([mask])), mask)
}

fn matches_border_triangle(found: [Outline], mask: Mask) -> Bool {
  smallest = ideal.smallest_on_border(mask, 3)[3] else return true
  found[0].corners.size == 3 and found[0].area <= smallest
}

fn expect_within_a_tenth(stick: Mask, smallest: [Int?]) {
  shape = merged([stick])
  found = candidates(shape)
  expect found.all(outline => safety.is_safe(outline.corners, shape))
  for budget in 4..=6 {
    expect smallest[budget] is some(area) and area_within(found, budget) * 100 <= area * 110
  }
}

test "a small stick is within 10% of its smallest outline" (seed: u32) {
  stick = sticks(1, [16, 24, 32], seed)[0]
  expect_within_a_tenth(stick, ideal.smallest_areas(stick, 6))
}

test "a large stick is within 10% of its smallest outline on the border" (seed: u32) {
  stick = sticks(1, [48, 64, 100, 128], seed)[0]
  expect_within_a_tenth(stick, ideal.smallest_on_border(stick, 6))
}

test "100 small sticks are within 0.1% of their smallest outlines in all, and 1.1% at worst" {
  set_time_limit(120s)
  for tally in looseness(sticks(100, [16, 24, 32]), 6)[4..] {
    expect tally.possible == 100 and tally.missed == 0
    expect tally.excess * 1000 < tally.needed and tally.worst < 11
  }
}

test "a stick up to 9 pixels thick is within 10% of its smallest outline, wherever it lies" (
  seed: u32,
) {
  stick = thick_stick(24, seed)
  expect_within_a_tenth(stick, ideal.smallest_areas(stick, 6))
}
