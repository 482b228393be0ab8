// Looks for tight triangles. It starts from the smallest ones on the sprite's border, and moves
// their corners.
import ./borders
import ./geometry { Point, Rectangle }
import ./hulls { Hull }
import ./moves { Mover }

// Moves can get stuck, and the smallest start isn't always the one that ends up smallest.
const shortlist_size = 8

// Returns a few outlines for each number of corners.
pub fn refined(hull: Hull, bounds: Rectangle) -> List<List<Point>> {
  var on_border = Shortlist {}
  borders.for_each_outline(hull, bounds, corners => {
    if corners.size == 3 { on_border.offer(corners) }
  })

  var mover = Mover(hull, bounds)
  on_border.all().map(corners => mover.tightened(corners))
}

// The smallest few outlines with each number of corners, smallest first.
type Shortlist { by_corners: Map<Int, List<List<Point>>> = Map() }

fn Shortlist.offer(edit self, take corners: List<Point>) {
  edit rivals = @by_corners.get_or_insert(corners.size, [])
  area = geometry.area(corners)
  rank = rivals.partition_point(rival => geometry.area(rival) <= area)
  if rank == shortlist_size or rivals.has(corners) { return }
  rivals.insert(rank, corners)
  rivals.truncate(shortlist_size)
}

fn Shortlist.all(self) -> List<List<Point>> { @by_corners.values().flat_map(rivals => rivals) }
