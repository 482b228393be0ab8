// Picks how finely a sprite is carved. Single pixels give the closest skin, but a large or ragged
// sprite would take too long in those, so it gets cells of several pixels.
import ./geometry { Rectangle }
import ./tallies { Tally }

// A carved edge that has more corners than `ragged_above` is too ragged to smooth.
pub data Resolution { cells_across: Size, ragged_above: Size = 2500 }

// The finest cells that most sprites get.
pub const most_cells_across = 256

// Those cells could close a narrow gap, and hide the hollow behind it. So a sprite that has one is
// carved in single pixels up to this size, if its edge has at most so many corners a pixel across.
const most_pixels_across = 1024
const most_corners_a_pixel = 16

// The resolutions to try on the box around the visible pixels, finest first. The last is one cell.
pub fn to_try(tally: Tally, box: Rectangle) -> List<Resolution> {
  size = max(box.right - box.left, box.bottom - box.top)
  var found = List<Resolution>()
  if most_cells_across < size <= most_pixels_across and has_narrow_gap(tally, box) {
    found.push(Resolution { cells_across: size, ragged_above: most_corners_a_pixel * size })
  }

  var cells_across = min(size, most_cells_across)
  while cells_across > 0 {
    found.push(Resolution { cells_across })
    cells_across /= 2
  }

  found
}

// Whether a row or a column has a gap that cells could close. One as wide as three cells is safe.
fn has_narrow_gap(tally: Tally, box: Rectangle) -> Bool {
  safe = 3 * most_pixels_across / most_cells_across
  var blanks_above = List.filled(box.right, safe)
  for y in box.top..box.bottom {
    var blanks_before = safe
    for x in box.left..box.right {
      if tally.count_in(Rectangle { left: x, top: y, right: x + 1, bottom: y + 1 }) == 0 {
        blanks_before += 1
        blanks_above[x] += 1
      } else if 0 < blanks_before < safe or 0 < blanks_above[x] < safe {
        return true
      } else {
        (blanks_before, blanks_above[x]) = (0, 0)
      }
    }
  }

  false
}
