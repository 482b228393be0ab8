// Looks for tight outlines with few corners. It starts from given outlines and from those on the
// sprite's border, and moves their corners. Then it tries the best with a corner more or less.
// Last, it tries four corners that have one edge across a corner of the sprite.
import ./borders
import ./geometry { Point, Rectangle }
import ./hulls { Hull }
import ./moves { Mover }

// Games can afford this many corners, and extending edges does well with many more.
const most_refined_corners = 8

// Moves can get stuck, and the smallest start isn't always the one that ends up smallest.
const shortlist_size = 8

// Varying the rest of a shortlist too takes much longer, and seldom finds anything.
const varied_count = 3

// Each edge across a tip takes a search of its own, and the best is nearly always among so many.
const crossing_count = 32

// Returns a few outlines for each number of corners.
pub fn refined(starts: [List<Point>], hull: Hull, bounds: Rectangle) -> List<List<Point>> {
  var on_border = Shortlist {}
  borders.for_each_outline(hull, bounds, corners => on_border.offer(corners))

  var mover = Mover(hull, bounds), tight = Shortlist {}
  for corners in starts.filter(start => start.size <= most_refined_corners) + on_border.all() {
    tight.offer(mover.tightened(corners))
  }

  for size in 3..most_refined_corners { tight.vary(size, 1, edit mover) }
  for size in reverse 4..most_refined_corners + 1 { tight.vary(size, -1, edit mover) }

  // A tip near the border leaves room for only a few edges across it, which moves seldom hit on.
  // These come last, so that they take no other outline's turn at being varied.
  var across_tips = Shortlist {}
  for ends in borders.shortest_crossings(hull, bounds, crossing_count) {
    across_tips.offer(mover.completed(ends) else continue)
  }

  tight.all() + across_tips.all().map(corners => mover.tightened(corners))
}

// The smallest few outlines with each number of corners, smallest first.
type Shortlist { by_corners: Map<Int, List<List<Point>>> = Map() }

fn Shortlist.offer(edit self, take corners: List<Point>) {
  edit rivals = @by_corners.get_or_insert(corners.size, [])
  area = geometry.area(corners)
  rank = rivals.partition_point(rival => geometry.area(rival) <= area)
  if rank == shortlist_size or rivals.has(corners) { return }
  rivals.insert(rank, corners)
  rivals.truncate(shortlist_size)
}

fn Shortlist.all(self) -> List<List<Point>> { @by_corners.values().flat_map(rivals => rivals) }

// Offers what the best outlines of this size become if they gain or lose a corner, at each place.
fn Shortlist.vary(edit self, size: Size, change: Int, edit mover: Mover) {
  originals = copy @by_corners.get(size) else return
  for corners in originals.first_items(varied_count) {
    for first in 0..size {
      varied = mover.with_new_edge(corners, first, 2 - change) else continue
      @offer(mover.tightened(varied))
    }
  }
}
