import random
import ./helpers { Pixels, drawn_mask, mask_where, points, small_mask }
import ./safety

test "an edge counts the pixels on its left, unless it cuts one" {
  tally = Tally(drawn_mask("#..# #... ##.. ...#"))
  count = each([(1, 0), (3, 4)], [(1, 0), (4, 3)], [(2, 0), (2, 4)])
  [a, b] = points(count) else panic("there are two points")
  expect tally.count_left_of(a, b) == 4 and tally.count_left_of(b, a) == -4
  expect tally.count_left_of(a, Point { x: 1, y: 3 }) == if a.x == 1 { some(3) } else { none }
}

// Starts from the sprite's rectangle, tries corners at random places, and keeps what's allowed.
fn expect_agrees_with_safety(mask: Mask, edit rng: random.Rng, steps: Size, removes_corners: Bool) {
  tally = Tally(mask)
  var corners = Rectangle { left: 0, top: 0, right: tally.width, bottom: tally.height }.corners()
  for _ in 0..steps {
    var changed = copy corners
    if removes_corners and rng.chance(0.5) { _ = changed.remove(rng.below(changed.size)) }
    corner = Point { x: rng.between(0, tally.width), y: rng.between(0, tally.height) }
    changed.insert(rng.below(changed.size), corner)
    expect tally.allows(changed) == safety.is_safe_with_dents(changed, mask)
    if tally.allows(changed) { corners = changed }
  }
}

test "a tally allows just the outlines that pass the safety check" (pixels: Pixels, seed: u32) {
  var rng = random.new(seed)
  expect_agrees_with_safety(small_mask(pixels), edit rng, steps: 200, removes_corners: true)
}

test "a tally agrees with the safety check where long edges leap over blank rows" (seed: u32) {
  var rng = random.new(seed)
  mask = mask_where(150, 150, (x, y) => rng.chance(0.002) or (x, y) == (70, 80))
  expect_agrees_with_safety(mask, edit rng, steps: 100, removes_corners: false)
}
