// Helpers that the tests of several modules share.
import ./geometry { HalfPixels, Point }
import ./masks { Mask }
import ./outlines { Outline }
import ./silhouettes { Silhouette }

pub fn points(pairs: [(Int, Int)]) -> List<Point> { pairs.map(((x, y)) => Point { x, y }) }

pub fn merged(frames: [Mask]) -> Silhouette {
  var silhouette = Silhouette.blank(frames[0].width, frames[0].rows.size)
  for frame in frames { silhouette.add_frame(frame) }
  silhouette
}

// Takes a drawing whose rows are separated by spaces.
pub fn drawn_mask(rows: Str) -> Mask { masks.parse(rows.replace(" ", "\n")) }

pub fn drawn(rows: Str) -> Silhouette { merged([drawn_mask(rows)]) }

pub const small_size = 12
pub type SmallCoordinate = Int where 0 <= it < small_size
pub data Pixel { x: SmallCoordinate, y: SmallCoordinate }
pub type Pixels = List<Pixel> where it.size >= 1

pub fn small_mask(pixels: [Pixel]) -> Mask {
  var rows = List.filled(small_size, List.filled(small_size, false))
  for pixel in pixels { rows[pixel.y][pixel.x] = true }
  Mask { width: small_size, rows }
}

pub fn mask_where(width: Size, height: Size, is_visible: fn(Int, Int) -> Bool) -> Mask {
  Mask { width, rows: List.filled_by(height, y => List.filled_by(width, x => is_visible(x, y))) }
}

// One of a picture's eight orientations, which are its quarter turns and their mirror images.
pub fn oriented(mask: Mask, orientation: Size) -> Mask {
  var rows = copy mask.rows
  if orientation % 2 == 1 { rows.reverse() }
  if orientation / 2 % 2 == 1 { rows = rows.map(row => row.reversed()) }
  if orientation < 4 { return Mask { width: mask.width, rows } }
  mask_where(rows.size, mask.width, (x, y) => rows[x][y])
}

pub fn drawing_of(mask: Mask) -> Text {
  mask.rows
    .map(row => row.map(is_visible => if is_visible { "#" } else { "." }).join(""))
    .join("\n")
}

// The area that a sprite with these outlines gets if it's run alone, with no corner cost.
pub fn area_within(found: [Outline], budget: Int) -> HalfPixels {
  found.filter(outline => outline.corners.size <= budget).map(outline => outline.area).min()
    else panic("none fits")
}
