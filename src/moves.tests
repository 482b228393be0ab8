import ./helpers { Pixels, drawn, merged, points, small_mask }
import ./safety
import ./silhouettes { Silhouette }

fn mover_for(shape: Silhouette) -> Mover { Mover(Hull(shape.hull()), shape.rectangle()) }

test "a loose triangle is pulled in to the pixels" {
  var mover = mover_for(drawn("##... #.... ..... ..... ....."))
  expect mover.tightened(points([(0, 0), (5, 0), (0, 5)])) == points([(0, 0), (3, 0), (0, 3)])
}

test "one edge in place of a corner cuts it off" {
  ramp = drawn("### ##. #..")
  var mover = mover_for(ramp)
  expect mover.with_new_edge(ramp.rectangle().corners(), 2, 1)
    == points([(0, 0), (3, 0), (3, 1), (1, 3), (0, 3)])
}

test "one edge is completed to an outline of four corners" {
  var mover = mover_for(drawn("## ##"))
  expect mover.completed(points([(0, 0), (2, 0)])) == points([(0, 0), (2, 0), (2, 2), (0, 2)])
}

test "no edge can stand in for three corners of a full sprite" {
  crate = drawn("## ##")
  var mover = mover_for(crate)
  expect mover.with_new_edge(crate.rectangle().corners(), each(0..4), 3) is none
}

type Count = Int where 1 <= it <= 3

test "moves keep an outline safe, and tightening adds no area and no corner" (
  pixels: Pixels,
  steps: List<(u8, Count)>,
) {
  shape = merged([small_mask(pixels)])
  var mover = mover_for(shape), corners = shape.rectangle().corners()
  for (first, count) in steps {
    if count == corners.size { continue }
    moved = mover.with_new_edge(corners, first, count) else continue
    expect safety.is_safe(moved, shape) and moved.size <= corners.size - count + 2
    corners = moved
  }

  tight = mover.tightened(corners)
  expect safety.is_safe(tight, shape)
  expect tight.size <= corners.size and geometry.area(tight) <= geometry.area(corners)
}
