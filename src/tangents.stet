// Lists lines that an outline's edges could lie on, and finds where one can turn into the next.
import math
import ./geometry { Point, Rectangle, corner_at, turn }

// A clockwise line that touches the skin at `skin[corner]`, which is `at`. It stays outside the
// skin and in the bounds from `back` to `ahead`, which are measured from there, in steps of
// `heading`.
pub data Tangent { corner: Size, at: Point, heading: Point, back: F64, ahead: F64 }

pub fn Tangent.length(self) -> F64 { (@ahead - @back) * F64(@heading.x).hypot(F64(@heading.y)) }

// Lines head for the skin's other corners, and for this many points all around, in case none suits.
const compass_points = 24

const compass: List<Point> = List.filled_by(compass_points, i => {
  angle = math.tau * F64(i) / F64(compass_points)
  Point { x: nearest(12.0 * angle.cos()), y: nearest(12.0 * angle.sin()) }
})

fn nearest(number: F64) -> Int { number.round().to_int() else panic("a coordinate is finite") }

// They're in clockwise order.
pub fn around(skin: [Point], bounds: Rectangle) -> List<Tangent> {
  var all = List<Tangent>()
  for corner, at in skin {
    headings = skin.map(other => Point { x: other.x - at.x, y: other.y - at.y })
    var here = headings.filter_map(heading => touching(skin, corner, heading, bounds))
    here.retain(line => line.ahead >= 1.0)
    for heading in compass {
      line = touching(skin, corner, heading, bounds) else continue
      if line.back < 0.0 { here.push(line) }
    }

    here.sort_with((a, b) => cross(a.heading, b.heading) > 0)
    for i, line in here {
      if i == 0 or cross(here[i - 1].heading, line.heading) != 0 { all.push(line) }
    }
  }

  all
}

fn cross(a: Point, b: Point) -> Int { a.x * b.y - a.y * b.x }

// It's negative if the point is on the line's outer side.
fn side_of(at: Point, heading: Point, point: Point) -> Int {
  cross(heading, Point { x: point.x - at.x, y: point.y - at.y })
}

// It's none if the line would head into the skin, or straight away from the next corner.
fn touching(skin: [Point], corner: Size, heading: Point, bounds: Rectangle) -> Tangent? {
  (before, at, next) = (corner_at(skin, corner - 1), skin[corner], corner_at(skin, corner + 1))
  toward_next = heading.x * (next.x - at.x) + heading.y * (next.y - at.y)
  if (side_of(at, heading, next), toward_next) <= (0, 0) { return none }
  if turn(before, at, next) < 0 and side_of(at, heading, before) >= 0 { return none }

  var line = Tangent { corner, at, heading, back: -F64.infinity(), ahead: F64.infinity() }
  line.keep_between(bounds.left - at.x, bounds.right - at.x, heading.x)
  line.keep_between(bounds.top - at.y, bounds.bottom - at.y, heading.y)

  // A corner on the line counts as being on its inner side, so the line may graze the skin.
  var from = skin[skin.size - 1]
  for to in skin {
    (from_side, to_side) = (side_of(at, heading, from), side_of(at, heading, to))
    if (from_side < 0) != (to_side < 0) {
      crossing = F64(turn(from, to, at)) / F64(to_side - from_side)
      if to_side < 0 and crossing >= 0.0 { line.ahead = min(line.ahead, crossing) }
      if from_side < 0 and crossing <= 0.0 { line.back = max(line.back, crossing) }
    }

    from = to
  }

  if line.ahead > 0.0 { line } else { none }
}

fn Tangent.keep_between(edit self, low: Int, high: Int, step: Int) {
  if step == 0 { return }
  (first, second) = (F64(low) / F64(step), F64(high) / F64(step))
  @back = max(@back, min(first, second))
  @ahead = min(@ahead, max(first, second))
}

// How many half pixels beyond the meeting of two lines their corner may be.
const most_rounding = 24

// A whole-number point on or beyond both lines, near where they meet. That has to be past where
// this one touches the skin, and before the next one does.
pub fn Tangent.corner_with(self, next: Tangent, bounds: Rectangle) -> Point? {
  bend = cross(@heading, next.heading)
  if bend == 0 { return none }
  gap = Point { x: next.at.x - @at.x, y: next.at.y - @at.y }
  on_this = F64(cross(gap, next.heading)) / F64(bend)
  on_next = F64(cross(gap, @heading)) / F64(bend)
  if not (0.0 <= on_this <= @ahead and next.back <= on_next <= 0.0) { return none }

  (this, other) =
    (unit(F64(@heading.x), F64(@heading.y)), unit(F64(next.heading.x), F64(next.heading.y)))
  outward = unit(this.0 - other.0, this.1 - other.1)
  for step in 0..most_rounding {
    out = F64(step * bend.sign()) / 2.0
    x = F64(@at.x) + on_this * F64(@heading.x) + out * outward.0
    y = F64(@at.y) + on_this * F64(@heading.y) + out * outward.1
    point = Point {
      x: (x + 0.5).to_int_clamped(bounds.left, bounds.right),
      y: (y + 0.5).to_int_clamped(bounds.top, bounds.bottom),
    }

    if side_of(@at, @heading, point) <= 0 and side_of(next.at, next.heading, point) <= 0 {
      return point
    }
  }

  none
}

fn unit(x: F64, y: F64) -> (F64, F64) {
  length = (x * x + y * y).sqrt()
  (x / length, y / length)
}
