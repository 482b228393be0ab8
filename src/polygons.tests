// The spec's rules in other terms than the code's, without assuming convexity.
import ./geometry { Point }

pub fn shoelace(corners: [Point]) -> Int {
  var total = 0
  for i, a in corners {
    b = corners[(i + 1) % corners.size]
    total += a.x * b.y - b.x * a.y
  }

  total
}

pub fn holds_pixel(corners: [Point], x: Int, y: Int) -> Bool {
  [(0.001, 0.001), (0.999, 0.001), (0.001, 0.999), (0.999, 0.999)].all(((dx, dy)) => {
    surrounds(corners, F64(x) + dx, F64(y) + dy)
  })
}

// Counts the edges that a ray from the point crosses.
fn surrounds(corners: [Point], x: F64, y: F64) -> Bool {
  var is_inside = false
  for i, a in corners {
    b = corners[(i + 1) % corners.size]
    if (F64(a.y) < y) == (F64(b.y) < y) { continue }
    crossing = F64(a.x) + (y - F64(a.y)) * F64(b.x - a.x) / F64(b.y - a.y)
    if crossing > x { is_inside = not is_inside }
  }

  is_inside
}

pub fn crosses_itself(corners: [Point]) -> Bool {
  for i, a in corners {
    b = corners[(i + 1) % corners.size]
    for j, c in corners {
      d = corners[(j + 1) % corners.size]
      if shoelace([a, b, c]) * shoelace([a, b, d]) < 0
          and shoelace([c, d, a]) * shoelace([c, d, b]) < 0 {
        return true
      }
    }
  }

  false
}

// The triangles are in order, are clockwise, and add up to the outline's area. In each pixel of a
// sprite of this size, a point that's on no edge is in one of them just if it's in the outline.
pub fn is_split_into(corners: [Point], triangles: [(Int, Int, Int)], size: Size) -> Bool {
  pieces = triangles.map(((i, j, k)) => [corners[i], corners[j], corners[k]])
  for pixel in 0..size * size {
    (x, y) = (F64(pixel % size) + 0.3183, F64(pixel / size) + 0.5772)
    if pieces.count(piece => surrounds(piece, x, y)) != Int(surrounds(corners, x, y)) {
      return false
    }
  }

  triangles.size == corners.size - 2
    and triangles.is_sorted()
    and triangles.all(((i, j, k)) => i < j < k)
    and pieces.all(piece => shoelace(piece) > 0)
    and pieces.sum(piece => shoelace(piece)) == shoelace(corners)
}
