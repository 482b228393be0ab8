// Tightens an outline that may have dents, by moving its corners at random. At first it also takes
// moves that add a little area, which lets it out of dead ends.
import random
import ./geometry { HalfPixels, Point, corner_at, index_after, is_simple_edge, turn }
import ./tallies { Tally }

// How many places it tries for a corner that's added, or that replaces two.
const tries = 200

// The seed is fixed, so a sprite gets the same outlines on every run.
pub type Annealer { tally: read Tally, rng: random.Rng = random.new(1) }

pub fn Annealer.new(tally: Tally) -> Annealer { Annealer { tally } }

// Returns the smallest outline that it passes in about `moves` tries for each corner.
pub fn Annealer.tightened(edit self, take corners: List<Point>, moves: Size) -> List<Point> {
  var counts = List.filled_by(corners.size, i => {
    @tally.count_left_of(corners[i], corners[index_after(i, corners)])
      else panic("an edge cuts a pixel")
  })

  // The longer the edges are, the more area a move is likely to add.
  length = List
      .filled_by(corners.size, i => corners[i].distance_to(corners[index_after(i, corners)]))
      .sum()
    / F64(corners.size)
  var allowance = 0.3 * length * length.sqrt() + 4.0
  cooling = (0.02 * length * length.sqrt() / allowance).pow(1.0 / F64(moves))

  var best = copy corners, excess = 0
  for _ in 0..moves {
    for at in 0..corners.size {
      move = @random_move(corners, at)
      added = move.added_area(corners)
      if added > 0 and F64(added) > allowance * @rng.float() { continue }
      if not move.try_on(edit corners, edit counts, @tally) { continue }

      excess += added
      if excess < 0 {
        best.copy_from(corners)
        excess = 0
      }
    }

    allowance *= cooling
  }

  best
}

// New places for the ends of the edge that follows the corner at `before`.
data Move { before: Int, start: Point, end: Point }

fn Annealer.random_move(edit self, corners: [Point], before: Int) -> Move {
  second = index_after(before, corners)
  third = index_after(second, corners)
  (a, b, c, d) =
    (corners[before], corners[second], corners[third], corners[index_after(third, corners)])
  kind = @rng.float()
  if kind < 0.3 {
    reach = @step(min(a.distance_to(b), b.distance_to(c)))
    start = @rounded(F64(b.x) + reach * @signed(), F64(b.y) + reach * @signed())
    return Move { before, start, end: c }
  }

  if kind < 0.7 {
    from = if kind < 0.5 { a } else { c }
    reach = @step(max(a.distance_to(b), b.distance_to(c)))
    return Move { before, start: @slid(from, b, reach / from.distance_to(b)), end: c }
  }

  // The edge rolls. One end slides out along its other edge, and the other end about as far in.
  start = @slid(a, b, @step(b.distance_to(c)) / a.distance_to(b))
  balance = F64(turn(b, start, c)) / F64(turn(b, d, c))
  Move { before, start, end: @slid(d, c, balance * (1.0 + 0.6 * @signed())) }
}

fn Move.added_area(self, corners: [Point]) -> HalfPixels {
  second = index_after(@before, corners)
  third = index_after(second, corners)
  (a, b, c, d) =
    (corners[@before], corners[second], corners[third], corners[index_after(third, corners)])
  turn(a, @start, @end) + turn(a, @end, d) - turn(a, b, c) - turn(a, c, d)
}

// Makes the move if the outline is still allowed. `counts` has the pixels left of each edge.
fn Move.try_on(self, edit corners: List<Point>, edit counts: List<Int>, tally: Tally) -> Bool {
  second = index_after(@before, corners)
  third = index_after(second, corners)
  (a, b, c, d) =
    (corners[@before], corners[second], corners[third], corners[index_after(third, corners)])
  if @start == b and @end == c { return false }

  middle = tally.count_left_of(@start, @end) else return false
  first = tally.count_left_of(a, @start) else return false
  last = if @end == c { counts[third] } else { tally.count_left_of(@end, d) else return false }
  if first + middle + last != counts[@before] + counts[second] + counts[third] { return false }

  (corners[second], corners[third]) = (@start, @end)
  if is_simple_edge(corners, @before)
      and is_simple_edge(corners, second)
      and (@end == c or is_simple_edge(corners, third)) {
    (counts[@before], counts[second], counts[third]) = (first, middle, last)
    return true
  }

  (corners[second], corners[third]) = (b, c)
  false
}

// The smallest outline that it finds by cutting off one corner, or by denting one edge.
pub fn Annealer.with_corner_more(edit self, corners: [Point]) -> List<Point>? {
  var choice = Choice { corners }
  for at in @places(corners) {
    (a, b, c) = (corner_at(corners, at - 1), corners[at], corner_at(corners, at + 1))
    if @rng.chance(0.5) {
      start = @slid(a, b, -@rng.float() * @rng.float())
      choice.offer(at, 1, [start, @slid(c, b, -@rng.float() * @rng.float())], @tally)
    } else {
      (across, down) = (F64(b.x - a.x), F64(b.y - a.y))
      (along, depth) = (@rng.float(), @step(3.0 * a.distance_to(b)).abs() / a.distance_to(b))
      x = F64(a.x) + across * along - down * depth
      choice.offer(at, 0, [@rounded(x, F64(a.y) + down * along + across * depth)], @tally)
    }
  }

  choice.best
}

// The same, by dropping one corner, or by extending two edges over the one between them.
pub fn Annealer.with_corner_less(edit self, corners: [Point]) -> List<Point>? {
  var choice = Choice { corners }
  for at in @places(corners) {
    (a, b) = (corner_at(corners, at - 1), corners[at])
    (c, d) = (corner_at(corners, at + 1), corner_at(corners, at + 2))
    choice.offer(at, 1, [], @tally)

    approach = turn(c, d, a) - turn(c, d, b)
    if approach == 0 { continue }
    meeting = @slid(a, b, F64(turn(c, d, b)) / F64(approach))
    apex = @rounded(F64(meeting.x) + @signed(), F64(meeting.y) + @signed())
    choice.offer(at, 2, [apex], @tally)
  }

  choice.best
}

// Positions of corners to try. A stretch is left out, so that the same change doesn't always win.
fn Annealer.places(edit self, corners: [Point]) -> List<Int> {
  first = @rng.below(corners.size)
  List.filled_by(tries, i => (first + i % (corners.size * 3 / 4)) % corners.size)
}

// The smallest of the allowed changes to an outline, which has to be allowed itself.
type Choice { corners: [Point], best: List<Point>? = none, least_added: Int = Int.max_value() }

// Offers to replace `count` corners, from `first` on.
fn Choice.offer(edit self, first: Int, count: Size, new: [Point], tally: Tally) {
  before = corner_at(@corners, first - 1)
  var added = 0, last = before
  for corner in new {
    added += turn(before, last, corner)
    last = corner
  }

  added += turn(before, last, corner_at(@corners, first + count))
  for i in first..first + count {
    added -= turn(before, corner_at(@corners, i), corner_at(@corners, i + 1))
  }

  if added >= @least_added { return }

  // The new edges have to cut no pixel, and have the same pixels on their left as the old ones.
  var gained = tally.count_left_of(last, corner_at(@corners, first + count)) else return
  for i, corner in new {
    gained += tally.count_left_of(new.get(i - 1) else before, corner) else return
  }

  for i in first..=first + count {
    gained -= tally.count_left_of(corner_at(@corners, i - 1), corner_at(@corners, i))
      else panic("an edge cuts a pixel")
  }

  if gained != 0 { return }

  var changed: List<Point> = [before]
  changed.extend(new)
  for i in count..@corners.size - 1 { changed.push(corner_at(@corners, first + i)) }
  for edge in 0..=new.size {
    if not is_simple_edge(changed, edge) { return }
  }

  @best = changed
  @least_added = added
}

// A distance either way. Most are a pixel or two, and a few are a good part of `length`.
fn Annealer.step(edit self, length: F64) -> F64 {
  share = @signed()
  F64(1).copysign(share) + (0.3 * length + 1.0) * share.powi(5)
}

fn Annealer.signed(edit self) -> F64 { 2.0 * @rng.float() - 1.0 }

// A point that's beyond `to` by a share of the way there from `from`.
fn Annealer.slid(edit self, from: Point, to: Point, share: F64) -> Point {
  @rounded(F64(to.x) + F64(to.x - from.x) * share, F64(to.y) + F64(to.y - from.y) * share)
}

// Rounds up or down at random, to a point in the sprite's rectangle.
fn Annealer.rounded(edit self, x: F64, y: F64) -> Point {
  Point {
    x: (x + @rng.float()).to_int_clamped(0, @tally.width),
    y: (y + @rng.float()).to_int_clamped(0, @tally.height),
  }
}
