import ./helpers { Pixel, Pixels, drawn_mask, points, small_mask, small_size }
import ./geometry { Rectangle, area, corner_at }
import ./safety

test "a change to all three edges of a triangle is allowed just if it holds the pixels" {
  tally = Tally(drawn_mask("#... .... .... ...."))
  triangle = points([(0, 0), (4, 0), (0, 4)])
  var draft = Draft(tally, triangle)
  smaller = points([(2, 0), (0, 2)])
  expect draft.changed(Change(triangle, 0, 2, smaller)) == triangle[..1] + smaller
  expect draft.changed(Change(triangle, 1, 2, points([(4, 4), (2, 2)]))) is none
}

type UpToTwo = Int where 0 <= it <= 2
data Step { before: u8, dropped: UpToTwo, added: UpToTwo, places: [Pixel; 2] }

test "a change is allowed just if the whole outline is, and its area is tracked exactly" (
  pixels: Pixels,
  steps: List<Step>,
) {
  mask = small_mask(pixels)
  tally = Tally(mask)
  var draft =
    Draft(tally, Rectangle { left: 0, top: 0, right: small_size, bottom: small_size }.corners())
  for step in steps {
    corners = copy draft.corners
    before = step.before % corners.size
    new = step.places[..step.added].map(place => Point { x: place.x, y: place.y })
    kept = List.filled_by(corners.size - step.dropped - 1, i => {
      corner_at(corners, before + step.dropped + 1 + i)
    })

    expected = corners[before..before + 1] + new + kept
    if expected.size < 3 { continue }

    change = Change(corners, before, step.dropped, new)
    expect change.added_area == area(expected) - area(corners)
    expect draft.changed(change) == if tally.allows(expected) { some(expected) } else { none }
    if step.added == step.dropped and draft.try_move(change) {
      expect draft.corners[before..] + draft.corners[..before] == expected
      expect safety.is_safe_with_dents(draft.corners, mask)
    } else if tally.allows(expected) {
      draft = Draft(tally, expected)
    }
  }
}
