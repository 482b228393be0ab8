import ./helpers { Pixels, disc, drawn, merged, points, small_mask }
import ./safety

test "a full or a blank sprite has only its rectangle" {
  expect candidates(drawn(each("### ###", "... ...")))
    == [Outline(points([(0, 0), (3, 0), (3, 2), (0, 2)]))]
}

test "a staircase has a triangle, if that fits in its rectangle" {
  expect candidates(drawn("###. ##.. #... ...."))[0].corners == points([(0, 0), (4, 0), (0, 4)])
  expect candidates(drawn("### ##. #.."))[0].corners.size == 4
}

test "a triangle is found even where the cheapest removals don't lead to it" {
  triangle = candidates(drawn("........ ........ .....#.. ........ .....#.. ......#."))[0]
  expect triangle.corners.size == 3 and triangle.area == 18
}

test "a disc has an outline for each small number of corners" {
  found = candidates(disc(each(32, 100)))
  expect found.first_items(5).map(outline => outline.corners.size) == [4, 5, 6, 7, 8]

  // A regular octagon covers 82.8% of its square.
  expect found[4].area * 100 <= found[0].area * 87
}

test "every candidate is safe, has the area that was tracked, and beats the one before" (
  pixels: Pixels,
) {
  silhouette = merged([small_mask(pixels)])
  found = candidates(silhouette)
  expect found[0].corners.size <= 4
  expect found.last() == Outline(silhouette.hull())
  for i, outline in found {
    expect safety.is_safe(outline.corners, silhouette)
    expect outline.area == geometry.area(outline.corners)
    if i > 0 {
      expect outline.corners.size > found[i - 1].corners.size and outline.area < found[i - 1].area
    }
  }
}
