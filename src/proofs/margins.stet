// What the sweeps along a row and down the columns know as they go.
part of margins

spec fn is_near_in_row(row: [Bool], x: Int, padding: Int) -> Bool {
  any u, is_visible in row { is_visible and (x - u).abs() <= padding }
}

// Of the first `seen` pixels, that's the last that's visible.
spec fn is_last_in_row(row: [Bool], seen: Int, last: Int?) -> Bool {
  0 <= seen <= row.size
    and (if last is some(x) { 0 <= x < seen and row[x] })
    and every u in 0..seen {
      if row[u] { last is some(x) and u <= x }
    }
}

spec fn are_padded_columns(rows: [List<Bool>], frame: Mask, padding: Int) -> Bool {
  every y, row in rows {
    row.size == frame.width
      and every x, is_visible in row { is_visible == is_near_in_column(frame, x, y, padding) }
  }
}

spec fn is_near_in_column(frame: Mask, x: Int, y: Int, padding: Int) -> Bool {
  any v, row in frame.rows { row.get(x) == true and (y - v).abs() <= padding }
}

spec fn are_last_in_columns(frame: Mask, seen: Int, lasts: [Int?]) -> Bool {
  0 <= seen <= frame.rows.size
    and lasts.size == frame.width
    and every x, last in lasts { is_last_in_column(frame, x, seen, last) }
}

spec fn is_last_in_column(frame: Mask, x: Int, seen: Int, last: Int?) -> Bool {
  0 <= x < frame.width
    and seen <= frame.rows.size
    and (if last is some(y) { 0 <= y < seen and frame.rows[y][x] })
    and every v in 0..seen {
      if frame.rows[v][x] { last is some(y) and v <= y }
    }
}
