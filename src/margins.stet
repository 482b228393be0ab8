// Adds a margin around a frame's visible pixels. A wide one takes no longer than a narrow one.
import ./masks { Mask }

part proofs/margins

// How many pixels wide a margin is.
pub type Padding = Int where it >= 0

// The pixel at x, y is visible in the frame, or is in the margin of one that is.
spec fn is_near_visible(frame: Mask, x: Int, y: Int, padding: Int) -> Bool {
  any v, row in frame.rows {
    any u, is_visible in row {
      is_visible and (x - u).abs() <= padding and (y - v).abs() <= padding
    }
  }
}

// The mask shows just the frame's visible pixels and their margins. It's the frame's size, since an
// outline can't leave its rectangle, so a margin stops at the border.
pub spec fn is_padded(mask: Mask, frame: Mask, padding: Int) -> Bool {
  mask.covers(frame) and every y, row in mask.rows {
    every x, is_visible in row { is_visible == is_near_visible(frame, x, y, padding) }
  }
}

pub fn padded(take frame: Mask, padding: Padding) -> Mask {
  claim is_padded(result, frame, padding)
  claim if padding == 0 { result == frame }

  if padding == 0 { return frame }
  rows = padded_columns(frame, padding).map(row => padded_row(row, padding))
  Mask { width: frame.width, rows }
}

// Looks `padding` pixels ahead, and remembers the last visible pixel that it has seen.
fn padded_row(row: [Bool], padding: Padding) -> List<Bool> {
  claim result.size == row.size
    and every x, is_visible in result { is_visible == is_near_in_row(row, x, padding) }

  var pixels = List<Bool>(), seen = 0, last: Int? = none
  for x in 0..row.size {
    while seen < row.size and seen - x <= padding {
      invariant seen <= x + padding + 1 and is_last_in_row(row, seen, last)

      if row[seen] { last = seen }
      seen += 1
    }

    pixels.push(reaches(last, x, padding))
  }

  pixels
}

// Does the same down every column at once, so that the pixels are read in their order in memory.
fn padded_columns(frame: Mask, padding: Padding) -> List<List<Bool>> {
  claim result.size == frame.rows.size and are_padded_columns(result, frame, padding)

  var rows = List<List<Bool>>(), seen = 0, lasts: List<Int?> = List.filled(frame.width, none)
  for y in 0..frame.rows.size {
    while seen < frame.rows.size and seen - y <= padding {
      invariant seen <= y + padding + 1 and are_last_in_columns(frame, seen, lasts)

      for x, is_visible in frame.rows[seen] {
        if is_visible { lasts[x] = seen }
      }

      seen += 1
    }

    rows.push(lasts.map(last => reaches(last, y, padding)))
  }

  rows
}

fn reaches(last: Int?, position: Int, padding: Padding) -> Bool {
  last is some(visible) and position - visible <= padding
}
