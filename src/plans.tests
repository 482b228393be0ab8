import ./ideal
import ./polygons { crosses_itself, holds_pixel, shoelace }
import ./helpers { Pixels, drawn, merged, points, small_mask, small_size }
import ./shapes { disc, ellipses, scatters }

fn sprite_of(silhouette: Silhouette, appearances: Size = 1) -> Sprite {
  Sprite { name: "sprite", appearances, silhouette }
}

fn corner_counts(sprites: [Sprite], corners: Size, corner_cost: Size) -> List<Int> {
  choose_outlines(sprites, Terms { budget: corners, corner_cost }).map(each => each.corners.size)
}

test "a sprite keeps its rectangle unless a polygon saves more than it costs" {
  // A fifth corner saves 8 pixels.
  sprites = [sprite_of(drawn("##### ####. ###.. ##... #...."), each(1, 1000))]
  expect corner_counts(sprites, 99, corner_cost: 7) == [5]
  expect choose_outlines(sprites, Terms { budget: 99, corner_cost: each(8, 9, 1 << 56) })
    == [Outline(points([(0, 0), (5, 0), (5, 5), (0, 5)]))]
}

test "trimming a blank margin needs no extra corners" {
  expect choose_outlines([sprite_of(drawn("... .#."))], Terms { budget: 4, corner_cost: 999 })
    == [Outline(points([(1, 1), (2, 1), (2, 2), (1, 2)]))]
}

test "corners go to the sprite that appears more often, or that has more to save" {
  expect corner_counts([sprite_of(disc(32), 1), sprite_of(disc(32), 2)], 12, 1) == [4, 8]
  expect corner_counts([sprite_of(disc(64), 1), sprite_of(disc(32), 2)], 12, 1) == [8, 4]
}

test "of two sprites that would gain the same, the later one gets the corner" {
  ramp = sprite_of(drawn("#### ###. ##.. #..."))
  expect corner_counts([ramp, ramp], 9, 1) == [4, 5]
}

test "a sprite that never appears gets no spare corners" {
  expect corner_counts([sprite_of(disc(32), 0)], 99, 0) == [4]
}

test "a sprite that never appears takes a triangle, even if it's run alone at no cost" {
  pixel = sprite_of(drawn("... .#. ..."), 0)
  expect corner_counts([pixel], each(3, 4, 99), each(0, 1)) == [3]
  expect corner_counts([pixel, pixel], 99, 0) == [3, 3]
  expect corner_counts([sprite_of(drawn("##. #.. ..."), 0)], 99, 0) == [3]
}

test "a budget has to cover every sprite's simplest outline" {
  sprites = [sprite_of(drawn("#")), sprite_of(drawn("##. #.. ..."))]
  expect corner_counts(sprites, 6, 1) fails BudgetTooSmall { needed: 7 }
  expect corner_counts(sprites, 7, 1) == [4, 3]
  expect corner_counts([], 0, 0) == []
}

type Few = Int where 0 <= it <= 8
data Animation { frames: [Pixels; 2], appearances: Few }

test "every plan keeps the spec's rules" (
  animations: [Animation; 3],
  spare: Few,
  corner_cost: Few,
) {
  sprites = animations.map(animation => {
    sprite_of(merged(animation.frames.map(frame => small_mask(frame))), animation.appearances)
  })

  chosen = choose_outlines(sprites, Terms { budget: 12 + spare, corner_cost })
  expect chosen.sum(outline => outline.corners.size) <= 12 + spare

  for i, animation in animations {
    corners = chosen[i].corners
    expect not crosses_itself(corners)
    expect corners.all(corner => 0 <= corner.x <= small_size and 0 <= corner.y <= small_size)
    expect 2 * small_size * small_size - shoelace(corners) >= 2 * corner_cost * (corners.size - 4)
    for pixel in animation.frames[0] + animation.frames[1] {
      expect holds_pixel(corners, pixel.x, pixel.y)
    }
  }
}

test "run alone at no cost, a sprite that appears gets no more area than from extending edges" (
  pixels: Pixels,
  more_appearances: Few,
  spare: Few,
) {
  sprite = sprite_of(merged([small_mask(pixels)]), 1 + more_appearances)
  terms = Terms { budget: 3 + spare, corner_cost: 0 }
  extended = outlines.by_extending(sprite.silhouette)
  if extended.last_where(outline => outline.corners.size <= terms.budget) is some(outline) {
    expect choose_outlines([sprite], terms)[0].area <= outline.area
  }
}

test "a sprite that never appears takes its fewest corners" (pixels: Pixels, corner_cost: Few) {
  sprite = sprite_of(merged([small_mask(pixels)]), 0)
  expect choose_outlines([sprite], Terms { budget: 99, corner_cost })
    == [outlines.candidates(sprite.silhouette)[0]]
}

test "a refusal names the smallest budget that's accepted" (
  shapes: [Pixels; 3],
  too_few: Few,
  corner_cost: Few,
) {
  sprites = shapes.map(pixels => sprite_of(merged([small_mask(pixels)])))
  var needed = 0
  _ = corner_counts(sprites, too_few, corner_cost) catch e { needed = e.needed }
  expect corner_counts(sprites, needed, corner_cost).sum() == needed
  expect corner_counts(sprites, needed - 1, corner_cost) fails BudgetTooSmall { .. }
}

fn drawing_time(sprite: Sprite, outline: Outline, corner_cost: Int) -> Int {
  sprite.appearances * (shoelace(outline.corners) + 2 * corner_cost * max(outline.corners.size, 4))
}

test "no other pair of candidates within the budget is quicker to draw" (
  shapes: [(Pixels, Few); 2],
  spare: Few,
  corner_cost: Few,
) {
  a = sprite_of(merged([small_mask(shapes[0].0)]), shapes[0].1)
  b = sprite_of(merged([small_mask(shapes[1].0)]), shapes[1].1)
  terms = Terms { budget: 6 + spare, corner_cost }
  candidates_for_b = outlines.candidates(b.silhouette)
  var times = List<Int>()
  for for_a in outlines.candidates(a.silhouette) {
    for for_b in candidates_for_b {
      if for_a.corners.size + for_b.corners.size > terms.budget { continue }
      times.push(drawing_time(a, for_a, corner_cost) + drawing_time(b, for_b, corner_cost))
    }
  }

  if times.min() is some(quickest) {
    chosen = choose_outlines([a, b], terms)
    expect drawing_time(a, chosen[0], corner_cost) + drawing_time(b, chosen[1], corner_cost)
      == quickest
  } else {
    expect choose_outlines([a, b], terms) fails BudgetTooSmall { .. }
  }
}

// The most that any outlines could gain, in half pixels. It adds one shape at a time to a table of
// the best gain from exactly each number of corners.
fn ideal_gain(shapes: [Mask], appearances: [Size], terms: Terms) -> Int {
  var gains = Map.of_pairs([(0, 0)])
  for i, shape in shapes {
    var next = Map<Int, Int>()
    for corners, possible in ideal.smallest_areas(shape, 24) {
      area = possible else continue
      gain = 2 * shape.width * shape.rows.size - area - 2 * terms.corner_cost * max(corners - 4, 0)
      for used, before in gains {
        if used + corners > terms.budget { continue }
        total = before + appearances[i] * gain
        next[used + corners] = max(total, next.get(used + corners) else total)
      }
    }

    gains = next
  }

  gains.values().max() else panic("the budget fits every rectangle")
}

test "a plan for scatters and ellipses gains as much as any outlines could" {
  (corners, corner_cost) = each((88, 0), (110, 3), (150, 1))
  shapes = scatters(20) + ellipses()[..2]
  appearances = List.filled_by(shapes.size, i => Size(1 + i * 7 % 10))
  sprites = List.filled_by(shapes.size, i => sprite_of(merged([shapes[i]]), appearances[i]))
  terms = Terms { budget: corners, corner_cost }

  var gain = 0
  for i, outline in choose_outlines(sprites, terms) {
    plain = Outline(sprites[i].silhouette.rectangle().corners())
    gain += drawing_time(sprites[i], plain, corner_cost)
      - drawing_time(sprites[i], outline, corner_cost)
  }

  expect gain == ideal_gain(shapes, appearances, terms)
}

fn with_dents(pixels: Pixels, appearances: Size) -> Sprite {
  mask = small_mask(pixels)
  Sprite { ..sprite_of(merged([mask]), appearances), mask }
}

test "dents never make a plan slower to draw, or get its budget refused" (
  shapes: [(Pixels, Few); 2],
  spare: Few,
  corner_cost: Few,
) {
  set_time_limit(120s)
  dented = shapes.map(((pixels, appearances)) => with_dents(pixels, appearances))
  sprites = dented.map(sprite => Sprite { ..sprite, mask: none })
  terms = Terms { budget: 6 + 2 * spare, corner_cost }
  before = choose_outlines(sprites, terms) catch _ { return }
  after = choose_outlines(dented, terms)
  expect after.sum(outline => outline.corners.size) <= terms.budget
  expect [0, 1].sum(i => drawing_time(sprites[i], after[i], corner_cost))
    <= [0, 1].sum(i => drawing_time(sprites[i], before[i], corner_cost))
}

test "a dented outline that only ties with a convex one isn't offered" (pixels: Pixels) {
  set_time_limit(120s)
  sprite = with_dents(pixels, 1)
  convex = outlines.candidates(sprite.silhouette)
  for outline in sprite.choices() {
    expect convex.has(outline)
      or convex.all(rival => rival.corners.size > outline.corners.size or rival.area > outline.area)
  }
}
