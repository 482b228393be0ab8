// A slow model of the smallest outlines possible. It shares no code with the search.
import ./geometry { Point }
import ./helpers { drawn_mask, points }
import ./masks { Mask }
import ./polygons
import ./safety

data Edge { from: Size, to: Size, shoelace: Int }

// The least area, in half pixels, for each number of corners up to `most`. It's none where no
// outline has so few. It tries every loop of edges between whole-number points that each have all
// the visible pixels on their inner side. Those include every convex outline.
pub fn smallest_areas(mask: Mask, most: Size) -> List<Int?> {
  smallest_among(grid_points(mask), mask, most)
}

// The same, for outlines whose corners are all on the sprite's border.
pub fn smallest_on_border(mask: Mask, most: Size) -> List<Int?> {
  border = grid_points(mask).filter(((x, y)) => x % mask.width == 0 or y % mask.rows.size == 0)
  smallest_among(border, mask, most)
}

// From the top down.
fn grid_points(mask: Mask) -> List<(Int, Int)> {
  var grid = List<(Int, Int)>()
  for y in 0..=mask.rows.size {
    for x in 0..=mask.width { grid.push((x, y)) }
  }

  grid
}

fn smallest_among(grid: [(Int, Int)], mask: Mask, most: Size) -> List<Int?> {
  visible = pixel_corners(mask)
  var edges = List<Edge>()
  for from, (ax, ay) in grid {
    for to, (bx, by) in grid {
      if from != to and visible.all(((x, y)) => (bx - ax) * (y - ay) >= (by - ay) * (x - ax)) {
        edges.push(Edge { from, to, shoelace: ax * by - bx * ay })
      }
    }
  }

  unreached: Int? = none
  var smallest = List.filled(most + 1, unreached)
  for start, (_, y) in grid {
    if y > visible[0].1 { break }  // Some corner is at least as high as the first visible pixel.

    var paths = List.filled(grid.size, unreached)
    paths[start] = 0
    for count in 1..=most {
      var longer = List.filled(grid.size, unreached)
      for edge in edges {
        so_far = paths[edge.from] else continue
        longer[edge.to] = least(longer[edge.to], so_far + edge.shoelace)
      }

      paths = longer
      smallest[count] = least(smallest[count], least(smallest[count - 1], paths[start]))
    }
  }

  smallest
}

fn least(a: Int?, b: Int?) -> Int? {
  if a is some(x) and b is some(y) { min(x, y) } else { a else b }
}

// The corners of each row's first and last visible pixels, from the top down.
fn pixel_corners(mask: Mask) -> List<(Int, Int)> {
  var corners = List<(Int, Int)>()
  for y, row in mask.rows {
    for x in [row.find_where(pixel => pixel), row.find_last_where(pixel => pixel)] {
      if x is some(left) {
        corners += [(left, y), (left + 1, y), (left, y + 1), (left + 1, y + 1)]
      }
    }
  }

  corners
}

// The least area of any outline with just so many corners, dented or not. It tries every loop of
// whole-number points, and leaves it to the safety check to say which are outlines.
pub fn smallest_with_dents(mask: Mask, corners: Size) -> Int? {
  grid = points(grid_points(mask))
  pixels = grid.filter(point => mask.rows.get(point.y)?.get(point.x) == true)
  reach = grid.map(a => {
    List
      .filled_by(grid.size, i => i)
      .filter(i => a != grid[i] and not pixels.any(pixel => cuts(a, grid[i], pixel)))
  })

  var smallest: Int? = none
  for start, corner in grid {
    var path: List<Point> = [corner]
    try_paths(edit path, start, start, corners, grid, reach, mask, edit smallest)
  }

  smallest
}

fn try_paths(
  edit path: List<Point>,
  start: Int,
  at: Int,
  corners: Size,
  grid: [Point],
  reach: [List<Int>],
  mask: Mask,
  edit smallest: Int?,
) {
  if path.size == corners {
    area = polygons.shoelace(path)
    if 0 < area < (smallest else area + 1)
        and reach[at].has(start)
        and safety.is_safe_with_dents(path, mask) {
      smallest = area
    }

    return
  }

  for next in reach[at] {
    if next <= start { continue }
    path.push(grid[next])
    try_paths(edit path, start, next, corners, grid, reach, mask, edit smallest)
    _ = path.pop()
  }
}

fn cuts(a: Point, b: Point, pixel: Point) -> Bool {
  sides = [(0, 0), (1, 0), (0, 1), (1, 1)].map(((right, down)) => {
    (b.x - a.x) * (pixel.y + down - a.y) - (b.y - a.y) * (pixel.x + right - a.x)
  })

  min(a.x, b.x) <= pixel.x < max(a.x, b.x)
    and min(a.y, b.y) <= pixel.y < max(a.y, b.y)
    and sides.any(side => side < 0)
    and sides.any(side => side > 0)
}

test "the model finds the outlines that can be seen by eye" {
  expect smallest_areas(drawn_mask("### ##. #.."), 6) == [none, none, none, none, 18, 14, 14]

  // A triangle around a square is at least twice as large.
  expect smallest_areas(drawn_mask("... .#. ..."), 4) == [none, none, none, 4, 2]
}
