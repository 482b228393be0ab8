import random
import ./helpers { drawn_mask, points }
import ./polygons { is_split_into, shoelace }
import ./safety
import ./shapes { disc }

test "a convex outline gets the fan from its first corner" {
  corners = disc(each(1, 4, 100)).hull()
  expect split(corners) == List.filled_by(corners.size - 2, i => (0, i + 1, i + 2))
}

test "an arrow is cut from its dent" {
  expect split(points([(0, 0), (6, 6), (12, 0), (6, 12)])) == [(0, 1, 3), (1, 2, 3)]
}

test "a comb is split, though many of its corners are in line" {
  top = points([(0, 0), (1, 0), (1, 2), (2, 2), (2, 0), (3, 0), (3, 2), (4, 2), (4, 0), (5, 0)])
  comb = top + points([(5, 3), (0, 3)])
  first = each(0..12)
  corners = comb[first..] + comb[..first]
  expect is_split_into(corners, split(corners), 5)
}

test "the check refuses triangles that overlap" {
  square = points([(0, 0), (2, 0), (2, 2), (0, 2)])
  expect are_side_by_side([(0, 1, 2), (0, 2, 3)], square)
  expect not are_side_by_side([(0, 1, 2), (0, 1, 3)], square)
}

test "any outline that doesn't touch itself is split" (seed: u32) {
  blank = drawn_mask("........ ".repeat(8))
  var rng = random.new(seed), corners = points([(2, 2), (6, 2), (4, 6)])
  for _ in 0..200 {
    var grown = copy corners
    grown.insert(rng.below(corners.size + 1), Point { x: rng.below(9), y: rng.below(9) })
    if shoelace(grown) > 0 and safety.is_safe_with_dents(grown, blank) { corners = grown }
  }

  expect is_split_into(corners, split(corners), 8)
}
