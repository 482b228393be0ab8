// Makes the shapes that the search is tried on.
import random
import ./helpers { mask_where, merged, oriented }
import ./masks { Mask }
import ./silhouettes { Silhouette, Span }

// A disc that touches all four sides of its rectangle.
pub fn disc(size: Size) -> Silhouette {
  rows = List.filled_by(size, y => List.filled_by(size, x => {
    (2 * x + 1 - size).pow(2) + (2 * y + 1 - size).pow(2) <= size * size
  }))

  merged([Mask { width: size, rows }])
}

// An upright ellipse with a blank margin all around. It needs no mask, so it can be large.
pub fn oval(width: Size, height: Size, margin: Size) -> Silhouette {
  var silhouette = Silhouette.blank(width + 2 * margin, height + 2 * margin)
  for y in 0..height {
    across = (width * width * (height * height - (2 * y + 1 - height).pow(2))).isqrt() / height
    left = margin + (width - across) / 2
    right = silhouette.width - left
    if left < right { silhouette.rows[margin + y] = Span { left, right } }
  }

  silhouette
}

// The same shapes every time: a few scattered pixels in a rectangle of up to 12x12.
pub fn scatters(count: Size) -> List<Mask> {
  var rng = random.new(1), shapes = List<Mask>()
  for _ in 0..count {
    width = rng.between(5, 12)
    var rows = List.filled(rng.between(5, 12), List.filled(width, false))
    for _ in 0..rng.between(1, 9) {
      y = rng.below(rows.size)
      rows[y][rng.below(width)] = true
    }

    shapes.push(Mask { width, rows })
  }

  shapes
}

// Slanted ellipses, whose hulls have more corners than the search's beam starts at.
pub fn ellipses() -> List<Mask> {
  [(32, 32, 0), (36, 28, 3), (27, 38, -4), (40, 30, 7)].map(((width, height, slant)) => {
    rows = List.filled_by(height, y => List.filled_by(width, x => {
      across = (2 * x + 1 - width) * height
      down = (2 * y + 1 - height) * width
      across * across + slant * across * down / 10 + down * down <= (width * height).pow(2) * 9 / 10
    }))

    Mask { width, rows }
  })
}

// Whether x, y is within `radius` of the segment from 0, 0 to `across`, `down`.
fn is_in_stick(x: F64, y: F64, across: F64, down: F64, radius: F64) -> Bool {
  along = ((x * across + y * down) / max(across * across + down * down, 1.0)).clamp(0.0, 1.0)
  (x - along * across).powi(2) + (y - along * down).powi(2) <= radius * radius
}

pub fn stick_between(size: Size, from: (Int, Int), to: (Int, Int), radius: F64) -> Mask {
  (across, down) = (F64(to.0 - from.0), F64(to.1 - from.1))
  mask_where(
    size,
    size,
    (x, y) => is_in_stick(F64(x - from.0), F64(y - from.1), across, down, radius),
  )
}

// A stick with round ends, 2 to 5 pixels thick, from near one corner to near the opposite one.
fn stick(edit rng: random.Rng, sides: [Size]) -> Mask {
  width = sides[rng.below(sides.size)]
  height = sides[rng.below(sides.size)]
  radius = 1.0 + 1.5 * rng.float()
  margins = List.filled_by(4, _ => 5.0 * rng.float())
  across = F64(width) - margins[0] - margins[2]
  down = F64(height) - margins[1] - margins[3]
  is_mirrored = rng.below(2) == 0

  mask_where(width, height, (column, row) => {
    x = F64(if is_mirrored { width - 1 - column } else { column }) + 0.5 - margins[0]
    is_in_stick(x, F64(row) + 0.5 - margins[1], across, down, radius)
  })
}

pub fn sticks(count: Size, sides: [Size], seed: u32 = 1) -> List<Mask> {
  var rng = random.new(seed)
  List.filled_by(count, _ => stick(edit rng, sides))
}

// A stick up to 9 pixels thick, anywhere in its sprite. The border is what makes one hard to wrap,
// so most have a tip that nearly touches one side or two.
pub fn thick_stick(size: Size, seed: u32) -> Mask {
  var rng = random.new(seed)
  thickness = rng.between(2, 9)
  tip = List.filled_by(2, _ => {
    if rng.chance(0.8) { thickness / 2 + rng.between(1, 3) } else { rng.below(size) }
  })

  end = (rng.below(size), rng.below(size))
  oriented(stick_between(size, (tip[0], tip[1]), end, F64(thickness) / 2.0), rng.below(8))
}
