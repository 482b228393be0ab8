// Helpers that the tests of several modules share.
import ./geometry { Point }
import ./masks { Mask }
import ./silhouettes { Silhouette, Span }

pub fn points(pairs: [(Int, Int)]) -> List<Point> { pairs.map(((x, y)) => Point { x, y }) }

pub fn merged(frames: [Mask]) -> Silhouette {
  var silhouette = Silhouette.blank(frames[0].width, frames[0].rows.size)
  for frame in frames { silhouette.add_frame(frame) }
  silhouette
}

// Takes a drawing whose rows are separated by spaces.
pub fn drawn_mask(rows: Str) -> Mask { masks.parse(rows.replace(" ", "\n")) }

pub fn drawn(rows: Str) -> Silhouette { merged([drawn_mask(rows)]) }

pub const small_size = 12
pub type SmallCoordinate = Int where 0 <= it < small_size
pub data Pixel { x: SmallCoordinate, y: SmallCoordinate }
pub type Pixels = List<Pixel> where it.size >= 1

pub fn small_mask(pixels: [Pixel]) -> Mask {
  var rows = List.filled(small_size, List.filled(small_size, false))
  for pixel in pixels { rows[pixel.y][pixel.x] = true }
  Mask { width: small_size, rows }
}

// A disc that touches all four sides of its rectangle.
pub fn disc(size: Size) -> Silhouette {
  rows = List.filled_by(size, y => List.filled_by(size, x => {
    (2 * x + 1 - size).pow(2) + (2 * y + 1 - size).pow(2) <= size * size
  }))

  merged([Mask { width: size, rows }])
}

// An upright ellipse with a blank margin all around. It needs no mask, so it can be large.
pub fn oval(width: Size, height: Size, margin: Size) -> Silhouette {
  var silhouette = Silhouette.blank(width + 2 * margin, height + 2 * margin)
  for y in 0..height {
    across = (width * width * (height * height - (2 * y + 1 - height).pow(2))).isqrt() / height
    left = margin + (width - across) / 2
    right = silhouette.width - left
    if left < right { silhouette.rows[margin + y] = Span { left, right } }
  }

  silhouette
}

pub fn mask_where(width: Size, height: Size, is_visible: fn(Int, Int) -> Bool) -> Mask {
  Mask { width, rows: List.filled_by(height, y => List.filled_by(width, x => is_visible(x, y))) }
}

// One of a picture's eight positions, which are its quarter turns and their mirror images.
pub fn in_position(mask: Mask, position: Size) -> Mask {
  var rows = copy mask.rows
  if position % 2 == 1 { rows.reverse() }
  if position / 2 % 2 == 1 { rows = rows.map(row => row.reversed()) }
  if position < 4 { return Mask { width: mask.width, rows } }
  mask_where(rows.size, mask.width, (x, y) => rows[x][y])
}

// The pixels within `radius` of a segment.
pub fn stick_between(size: Size, from: (Int, Int), to: (Int, Int), radius: F64) -> Mask {
  (across, down) = (F64(to.0 - from.0), F64(to.1 - from.1))
  mask_where(size, size, (column, row) => {
    (x, y) = (F64(column - from.0), F64(row - from.1))
    along = ((x * across + y * down) / max(across * across + down * down, 1.0)).clamp(0.0, 1.0)
    (x - along * across).powi(2) + (y - along * down).powi(2) <= radius * radius
  })
}

pub fn drawing_of(mask: Mask) -> Text {
  mask.rows
    .map(row => row.map(is_visible => if is_visible { "#" } else { "." }).join(""))
    .join("\n")
}
