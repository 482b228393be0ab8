// Proposes where the necks between a sprite's separate pieces could run. One that lies along a
// tangent of both pieces can share an edge with each, so it takes the fewest corners.
import ./geometry { Point, Rectangle, corner_at, turn }

pub data Neck { from: Point, to: Point }

pub fn along(hull: [Point]) -> List<Neck> {
  List.filled_by(hull.size, i => Neck { from: hull[i], to: corner_at(hull, i + 1) })
}

// The routes by each corner of the box around the pieces. Where the border leaves no room for a
// straight neck's edges, two slim triangles can meet there.
pub fn elbows(box: Rectangle) -> List<List<Neck>> {
  sides = along(box.corners())
  List.filled_by(4, i => [sides[i], sides[(i + 1) % 4]])
}

// Takes the corners of each piece, and returns ways to join the first two or three.
pub fn routes(pieces: [List<Point>]) -> List<List<Neck>> {
  if pieces.size < 2 { return [] }

  var found = List<List<Neck>>()
  for side in [1, -1] {
    if pieces.size == 2 {
      for neck in between(pieces[0], side, pieces[1]) { found.push([neck]) }
      continue
    }

    // Any piece may be in the middle. The route passes it on one side.
    for middle in 0..3 {
      for first in between(pieces[middle], side, pieces[(middle + 1) % 3]) {
        for second in between(pieces[middle], -side, pieces[(middle + 2) % 3]) {
          found.push([first, second])
        }
      }
    }
  }

  found
}

// The necks from one side of a piece to each side of the other, which lie along their tangents.
fn between(piece: [Point], side: Int, other: [Point]) -> List<Neck> {
  [1, -1].map(other_side => {
    // A few swings bring it near enough, since any neck is safe.
    var neck = Neck { from: piece[0], to: other[0] }
    for _ in 0..4 {
      neck = Neck { from: neck.farthest(piece, side), to: neck.farthest(other, other_side) }
    }

    neck
  })
}

// The piece's farthest point to the neck's right, or with -1 to its left. It's moved a cell inward,
// so that the neck's own thickness doesn't push the shared edge out.
fn Neck.farthest(self, piece: [Point], side: Int) -> Point {
  corner = piece.max_by(each => side * turn(@from, @to, each)) else panic("a piece has corners")
  Point {
    x: corner.x + side * (@to.y - @from.y).sign(),
    y: corner.y - side * (@to.x - @from.x).sign(),
  }
}
