// Tightens an outline that may have dents, by moving its corners at random. At first it also takes
// moves that add a little area, which lets it out of dead ends. The numbers here are all tuning:
// others would be as safe, but would give other outlines.
import random
import ./changes { Change, Draft }
import ./geometry { Point, index_after, turn }
import ./tallies { Tally }

// The seed is fixed, so a sprite gets the same outlines on every run.
pub type Annealer { tally: read Tally, rng: random.Rng = random.new(1) }

pub fn Annealer.new(tally: Tally) -> Annealer { Annealer { tally } }

// A move may add a random share of the allowance, which falls steadily from the first of these to
// the last. Longer edges sweep more area, and are moved farther, so the unit is the mean length of
// an edge to the power of 1.5.
const first_allowance = 0.3
const last_allowance = 0.02

// The first has this many half pixels more, so that even the shortest edges can move.
const extra_allowance = 4.0

// Returns the smallest outline that it passes in about `moves` tries for each corner.
pub fn Annealer.tightened(edit self, corners: [Point], moves: Size) -> List<Point> {
  length = mean_edge_length(corners)
  var allowance = first_allowance * length * length.sqrt() + extra_allowance
  cooling = (last_allowance * length * length.sqrt() / allowance).pow(1.0 / F64(moves))

  var draft = Draft(@tally, corners), best = copy corners, excess = 0
  for _ in 0..moves {
    for before in 0..corners.size {
      move = @random_move(draft.corners, before)
      if move.added_area > 0 and F64(move.added_area) > allowance * @rng.float() { continue }
      if not draft.try_move(move) { continue }

      excess += move.added_area
      if excess < 0 {
        best.copy_from(draft.corners)
        excess = 0
      }
    }

    allowance *= cooling
  }

  best
}

fn mean_edge_length(corners: [Point]) -> F64 {
  lengths =
    List.filled_by(corners.size, i => corners[i].distance_to(corners[index_after(i, corners)]))
  lengths.sum() / F64(corners.size)
}

// A tight edge rests on pixels, so most moves keep an edge on its line, or roll it around them. A
// random number from 0 to 1 picks the first of these kinds that it's below, and otherwise a roll.
const nudges_below = 0.3               // a corner goes any way
const slides_on_last_edge_below = 0.5  // a corner goes along the edge that leads to it
const slides_on_next_edge_below = 0.7  // or along the one that leads from it

// In a roll, one end of an edge slides out along its other edge, and the other end about as far in.
// That second end goes up to this share farther or less far, since the pixel that the edge
// rests on is seldom at its middle.
const roll_spread = 0.6

// Moves the corner that follows `corners[before]`, and in a roll the next one too.
fn Annealer.random_move(edit self, corners: [Point], before: Size) -> Change {
  (a, b, c, d) = four_from(before, corners)
  pick = @rng.float()
  if pick < nudges_below {
    reach = @step(min(a.distance_to(b), b.distance_to(c)))
    nudged = @rounded(F64(b.x) + reach * @signed(), F64(b.y) + reach * @signed())
    return Change(corners, before, 1, [nudged])
  }

  if pick < slides_on_next_edge_below {
    from = if pick < slides_on_last_edge_below { a } else { c }
    reach = @step(max(a.distance_to(b), b.distance_to(c)))
    return Change(corners, before, 1, [@slid(from, b, reach / from.distance_to(b))])
  }

  start = @slid(a, b, @step(b.distance_to(c)) / a.distance_to(b))
  balance = F64(turn(b, start, c)) / F64(turn(b, d, c))
  Change(corners, before, 2, [start, @slid(d, c, balance * (1.0 + roll_spread * @signed()))])
}

// A new dent's depth is a step for this many times its edge, so it can be about as deep as it's
// wide.
const dent_reach = 3.0

// The smallest outline that it finds by cutting off one corner, or by denting one edge.
pub fn Annealer.with_corner_more(edit self, corners: [Point]) -> List<Point>? {
  var choice = Choice { draft: Draft(@tally, corners) }
  for before in @places(corners) {
    (a, b, c, _) = four_from(before, corners)
    if @rng.chance(0.5) {
      start = @slid(a, b, -@rng.float() * @rng.float())
      choice.offer(Change(corners, before, 1, [start, @slid(c, b, -@rng.float() * @rng.float())]))
    } else {
      (across, down) = (F64(b.x - a.x), F64(b.y - a.y))
      (along, depth) = (@rng.float(), @step(dent_reach * a.distance_to(b)).abs() / a.distance_to(b))
      x = F64(a.x) + across * along - down * depth
      y = F64(a.y) + down * along + across * depth
      choice.offer(Change(corners, before, 0, [@rounded(x, y)]))
    }
  }

  choice.best
}

// The same, by dropping one corner, or by extending two edges over the one between them.
pub fn Annealer.with_corner_less(edit self, corners: [Point]) -> List<Point>? {
  var choice = Choice { draft: Draft(@tally, corners) }
  for attempt, before in @places(corners) {
    (a, b, c, d) = four_from(before, corners)

    // The places come around again, and dropping a corner has the same result each time.
    if attempt < corners.size { choice.offer(Change(corners, before, 1, [])) }

    approach = turn(c, d, a) - turn(c, d, b)
    if approach == 0 { continue }
    meeting = @slid(a, b, F64(turn(c, d, b)) / F64(approach))
    apex = @rounded(F64(meeting.x) + @signed(), F64(meeting.y) + @signed())
    choice.offer(Change(corners, before, 2, [apex]))
  }

  choice.best
}

// How many places it tries for a corner that's added, or that replaces two.
const tries = 200

// The indexes to try a change after. A quarter are left out, so that the same change doesn't always
// win.
fn Annealer.places(edit self, corners: [Point]) -> List<Int> {
  first = @rng.below(corners.size) + corners.size - 1
  List.filled_by(tries, i => (first + i % (corners.size * 3 / 4)) % corners.size)
}

inline fn four_from(first: Size, corners: [Point]) -> (Point, Point, Point, Point) {
  second = index_after(first, corners)
  third = index_after(second, corners)
  (corners[first], corners[second], corners[third], corners[index_after(third, corners)])
}

// Keeps the smallest outline among the allowed changes that it's offered.
type Choice { draft: Draft, best: List<Point>? = none, least_added: Int = Int.max_value() }

fn Choice.offer(edit self, change: Change) {
  if change.added_area >= @least_added { return }
  @best = @draft.changed(change) else return
  @least_added = change.added_area
}

// The longest step is this share of the length that it's given, and two pixels more.
const longest_step = 0.3

// So high a power keeps most steps to a pixel or two. It's odd, so it keeps a number's sign.
const step_power = 5

// A distance either way. It's at least a pixel, since a shorter one would often be rounded away.
fn Annealer.step(edit self, length: F64) -> F64 {
  share = @signed()
  F64(1).copysign(share) + (longest_step * length + 1.0) * share.powi(step_power)
}

// From -1 to 1.
fn Annealer.signed(edit self) -> F64 { 2.0 * @rng.float() - 1.0 }

// A point that's beyond `to` by a share of the way there from `from`.
inline fn Annealer.slid(edit self, from: Point, to: Point, share: F64) -> Point {
  @rounded(F64(to.x) + F64(to.x - from.x) * share, F64(to.y) + F64(to.y - from.y) * share)
}

// Rounds up or down at random, to a point in the sprite's rectangle.
fn Annealer.rounded(edit self, x: F64, y: F64) -> Point {
  Point {
    x: (x + @rng.float()).to_int_clamped(0, @tally.width),
    y: (y + @rng.float()).to_int_clamped(0, @tally.height),
  }
}
