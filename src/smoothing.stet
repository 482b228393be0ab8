// Turns the stairs of a skin into slopes, so that it has few corners. The skin only ever grows.
import ./geometry { Point, corner_at, turn }

// Fills the smallest dents until just `dents_left` remain, or no more can be filled.
pub fn smoothed(take skin: List<Point>, dents_left: Size) -> List<Point> {
  var turns = List.filled_by(skin.size, at => turn_at(skin, at))
  var is_blocked = List.filled(skin.size, false)  // by another part of the skin
  while turns.count(each => each < 0) > dents_left {
    var gone: Int? = none, smallest = Int.min_value()
    for at, each in turns {
      if smallest < each < 0 and not is_blocked[at] { (gone, smallest) = (at, each) }
    }

    dent = gone else break
    if not can_fill(skin, dent) {
      is_blocked[dent] = true
      continue
    }

    while gone is some(at) {
      _ = skin.remove(at)
      _ = turns.remove(at)
      _ = is_blocked.remove(at)
      neighbors = [(at + skin.size - 1) % skin.size, at % skin.size]
      for next in neighbors {
        (turns[next], is_blocked[next]) = (turn_at(skin, next), false)
      }

      gone = turns.find(0)  // A neighbor may now be in line with its own.
    }
  }

  skin
}

fn turn_at(skin: [Point], at: Int) -> Int {
  turn(corner_at(skin, at - 1), skin[at], corner_at(skin, at + 1))
}

fn can_fill(skin: [Point], dent: Int) -> Bool {
  (a, b, c) = (corner_at(skin, dent - 1), skin[dent], corner_at(skin, dent + 1))
  not skin.any(other => geometry.is_in_triangle(other, a, c, b) and not [a, b, c].has(other))
}
