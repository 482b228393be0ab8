import random
import ./helpers { Pixels, drawn_mask, mask_where, points, small_mask, small_size }
import ./safety

test "an edge counts the pixels on its left, unless it cuts one" {
  tally = Tally(drawn_mask("#..# #... ##.. ...#"))
  count = each([(1, 0), (3, 4)], [(1, 0), (4, 3)], [(2, 0), (2, 4)])
  [a, b] = points(count) else panic("there are two points")
  expect tally.count_left_of(a, b) == 4 and tally.count_left_of(b, a) == -4
  expect tally.count_left_of(a, Point { x: 1, y: 3 }) == if a.x == 1 { some(3) } else { none }
}

test "it allows just the outlines that pass the safety check" (pixels: Pixels, seed: u32) {
  mask = small_mask(pixels)
  tally = Tally(mask)
  var rng = random.new(seed)
  var corners = Rectangle { left: 0, top: 0, right: small_size, bottom: small_size }.corners()
  for _ in 0..200 {
    var changed = copy corners
    if rng.chance(0.5) { _ = changed.remove(rng.below(changed.size)) }
    corner = Point { x: rng.between(0, small_size), y: rng.between(0, small_size) }
    changed.insert(rng.below(changed.size), corner)
    expect tally.allows(changed) == safety.is_safe_with_dents(changed, mask)
    if tally.allows(changed) { corners = changed }
  }
}

test "so it does where edges are long enough to leap over blank rows" (seed: u32) {
  var rng = random.new(seed)
  mask = mask_where(150, 150, (x, y) => rng.chance(0.002) or (x, y) == (70, 80))
  tally = Tally(mask)
  var corners = Rectangle { left: 0, top: 0, right: 150, bottom: 150 }.corners()
  for _ in 0..100 {
    var changed = copy corners
    changed.insert(rng.below(changed.size), Point {
      x: rng.between(0, 150),
      y: rng.between(0, 150),
    })

    expect tally.allows(changed) == safety.is_safe_with_dents(changed, mask)
    if tally.allows(changed) { corners = changed }
  }
}
