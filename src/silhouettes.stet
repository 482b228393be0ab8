// Merges the frames of an animation into the one shape that their shared outline has to enclose.
import ./geometry { Point, Rectangle }
import ./masks { Mask }

// The pixels of a row from `left` up to, but not including, `right`.
pub data Span { left: Size, right: Size }

// Each row has the span from its first visible pixel to its last, or none if it's blank. Gaps in
// between don't matter to a convex outline.
pub data Silhouette { width: Size, rows: List<Span?> }

pub type WrongSize {}

pub spec fn is_in_span(row: Span?, x: Int) -> Bool {
  row is some(span) and span.left <= x < span.right
}

pub spec fn Silhouette.covers(self, frame: Mask) -> Bool {
  @width == frame.width and @rows.size == frame.rows.size and every y, row in frame.rows {
    every x, is_visible in row {
      if is_visible { is_in_span(@rows[y], x) }
    }
  }
}

pub fn Silhouette.blank(width: Size, height: Size) -> Silhouette {
  blank_row: Span? = none
  Silhouette { width, rows: List.filled(height, blank_row) }
}

pub fn Silhouette.add_frame(edit self, frame: Mask) {
  claim fails == (frame.width != old @width or frame.rows.size != old @rows.size)
  claim if succeeds { @covers(frame) }

  // A later frame never uncovers an earlier one.
  claim every earlier: Mask {
    if (old self).covers(earlier) { @covers(earlier) }
  }

  if frame.width != @width or frame.rows.size != @rows.size { fail WrongSize {} }
  @rows = List.filled_by(@rows.size, y => widened(@rows[y], frame.rows[y]))
}

fn widened(row: Span?, pixels: [Bool]) -> Span? {
  claim every x, is_visible in pixels {
    if is_visible or is_in_span(row, x) { is_in_span(result, x) }
  }

  // An end only moves to a visible pixel. Any further would loosen the outline.
  claim if result is some(wider) {
    (wider.left == row?.left or pixels.get(wider.left) == true)
      and (wider.right == row?.right or pixels.get(wider.right - 1) == true)
  }

  first = pixels.find_where(is_visible => is_visible) else return row
  last = pixels.find_last_where(is_visible => is_visible) else panic("the row has a visible pixel")
  span = row else return Span { left: first, right: last + 1 }
  Span { left: min(span.left, first), right: max(span.right, last + 1) }
}

// The sprite's plain rectangle.
pub fn Silhouette.rectangle(self) -> Rectangle {
  Rectangle { left: 0, top: 0, right: @width, bottom: @rows.size }
}

// The smallest convex polygon around the visible pixels. It has no corners if there are none.
pub fn Silhouette.hull(self) -> List<Point> {
  var points = List<Point>()
  for y, row in @rows {
    span = row else continue
    points += Rectangle { left: span.left, top: y, right: span.right, bottom: y + 1 }.corners()
  }

  geometry.convex_hull(points)
}
