// Works out what area a change adds to an outline that may have dents, and whether it's allowed. It
// looks at just the edges that change, so the outline has to be allowed beforehand. A search tries
// millions of changes, so the work on each is inlined, and allocates nothing.
import ./geometry { HalfPixels, Point, index_after, is_simple_edge, turn }
import ./tallies { Tally }

// One to three new edges, in place of those from the corner at `before` to the one at `after`.
pub type Change {
  before: Size,
  after: Size,
  edges: Size,
  path: [Point; 4],  // their ends
  pub readonly added_area: HalfPixels,
}

// Puts up to two `new` corners in place of the `dropped` ones that follow `corners[before]`.
pub inline fn Change.new(corners: [Point], before: Size, dropped: Size, new: [Point]) -> Change {
  origin = corners[before]
  var added_area = 0, after = index_after(before, corners)
  for _ in 0..dropped {
    next = index_after(after, corners)
    added_area -= turn(origin, corners[after], corners[next])
    after = next
  }

  var path = [corners[after]; 4]
  path[0] = origin
  for i, corner in new { path[i + 1] = corner }
  for i in 1..=new.size { added_area += turn(origin, path[i], path[i + 1]) }
  Change { before, after, edges: new.size + 1, path, added_area }
}

// An outline that's being changed.
pub type Draft {
  tally: read Tally,
  pub readonly corners: List<Point>,
  counts: List<Int>,  // the pixels left of the edge from each corner

  // What the last check found: the changed outline, from the corner before the change on, and the
  // counts of its new edges.
  trial: List<Point> = [],
  trial_counts: [Int; 3] = [0; 3],
}

pub fn Draft.new(tally: Tally, take corners: List<Point>) -> Draft {
  counts = List.filled_by(corners.size, i => {
    tally.count_left_of(corners[i], corners[index_after(i, corners)])
      else panic("an edge cuts a pixel")
  })

  Draft { tally, corners, counts }
}

// The outline that the change would make, if that's allowed. It starts just before the change.
pub fn Draft.changed(edit self, change: Change) -> List<Point>? {
  if @allows(change) { @trial } else { none }
}

// Makes a change that has as many new corners as it drops, if it's allowed. Each keeps its index.
pub fn Draft.try_move(edit self, change: Change) -> Bool {
  var at = change.before

  // At the border, a corner is often rounded back to where it was, and that's not worth a check.
  if change.edges == 2 and change.path[1] == @corners[index_after(at, @corners)] { return false }
  if not @allows(change) { return false }

  for i in 0..change.edges {
    (@corners[at], @counts[at]) = (change.path[i], @trial_counts[i])
    at = index_after(at, @corners)
  }

  true
}

inline fn Draft.allows(edit self, change: Change) -> Bool {
  // The new edges have to cut no pixel, and have the same pixels on their left as the old ones. The
  // middle one of three is the likeliest to cut one, so it's counted first.
  var gained = 0
  for i in [1, 0, 2] {
    if i >= change.edges { continue }
    @trial_counts[i] = @tally.count_left_of(change.path[i], change.path[i + 1]) else return false
    gained += @trial_counts[i]
  }

  // In a triangle, `after` may be `before`, and then all three edges are replaced.
  gained -= @counts[change.before]
  var at = index_after(change.before, @corners)
  while at != change.after {
    gained -= @counts[at]
    at = index_after(at, @corners)
  }

  if gained != 0 { return false }

  @trial.clear()
  for i in 0..change.edges { @trial.push(change.path[i]) }
  while at != change.before {
    @trial.push(@corners[at])
    at = index_after(at, @corners)
  }

  for edge in 0..change.edges {
    if not is_simple_edge(@trial, edge) { return false }
  }

  true
}
