// Chooses the tangents that go around a skin with the least area, for each number of corners.
// Moving corners can't carry one from one arm of a shape to another, and this gets that right at
// the start.
import ./geometry { Point, Rectangle, turn }
import ./tangents { Tangent }

// No outline with dents has more corners than this.
pub const most_dented_corners = 32

// A tour has to include the tangent that it starts from, so it tries this many.
const starts = 8

// A corner that leads from one tangent to another, and the area between the skin and its two edges.
data Link { from: Size, corner: Point, area: F64 }

// The least area that it takes to reach a tangent with each number of corners.
type Areas = [F64; most_dented_corners + 1]

// Returns a few outlines for each number of corners. Their corners are rounded to the grid, and far
// parts don't look out for each other, so some may cut a pixel or touch themselves.
pub fn around(skin: [Point], bounds: Rectangle) -> List<List<Point>> {
  lines = tangents.around(skin, bounds)
  links = links_into(lines, skin, bounds)
  var outlines = List<List<Point>>(), tried = Set<Int>()
  var start = lines.find_max_by(line => line.length()) else panic("a skin has tangents")
  for round in 0..starts {
    tried.add(start)
    tours = best_tours(links, start)
    for tour in tours { outlines.push(tour.map(link => link.corner)) }

    // The far side of a tour has had room to recover from a poor start.
    halfway = tours[min(round, tours.size)..].map(tour => tour[tour.size / 2].from)
    start = halfway.first_where(line => not tried.has(line))
      else (start + lines.size / 3 + 1) % lines.size
  }

  outlines
}

fn links_into(lines: [Tangent], skin: [Point], bounds: Rectangle) -> List<List<Link>> {
  // What the skin's edges sweep out up to each corner, on two laps.
  origin = skin[0]
  var swept: List<Int> = [0]
  for i in 0..2 * skin.size {
    swept.push(swept[i] + turn(origin, skin[i % skin.size], skin[(i + 1) % skin.size]))
  }

  List.filled_by(lines.size, to => {
    next = lines[to]
    var links = List<Link>()
    for from, line in lines {
      if line.corner == next.corner and from >= to { continue }
      corner = line.corner_with(next, bounds) else continue
      end = if next.corner < line.corner { next.corner + skin.size } else { next.corner }
      area = turn(origin, line.at, corner)
        + turn(origin, corner, next.at)
        - (swept[end] - swept[line.corner])

      // It's negative if the edges pass the skin on its other side.
      if area >= 0 { links.push(Link { from, corner, area: F64(area) }) }
    }

    links
  })
}

// The smallest tour from this tangent around to it again, for each number of corners that has one.
fn best_tours(links: [List<Link>], start: Size) -> List<List<Link>> {
  // A tangent that the lap hasn't come to yet can't be reached, so no tour goes around twice.
  unreached: Areas = [F64.infinity(); most_dented_corners + 1]
  var areas = List.filled(links.size, unreached)
  areas[start][0] = 0.0
  for step in 1..links.size {
    to = (start + step) % links.size
    areas[to] = reached(links[to], areas)
  }

  finished = reached(links[start], areas)
  var tours = List<List<Link>>()
  for size in 4..=most_dented_corners {
    if not finished[size].is_finite() { continue }
    var tour = List<Link>(), at = start, area = finished[size]
    for before in reverse 0..size {
      link = links[at].first_where(each => areas[each.from][before] + each.area == area)
        else panic("a link led here")
      tour.push(link)
      (at, area) = (link.from, areas[link.from][before])
    }

    tours.push(tour.reversed())
  }

  tours
}

simd fn reached(links: [Link], areas: [Areas]) -> Areas {
  var least: Areas = [F64.infinity(); most_dented_corners + 1]
  for link in links {
    before = areas[link.from]
    for size in 0..most_dented_corners {
      area = before[size] + link.area
      least[size + 1] = if area < least[size + 1] { area } else { least[size + 1] }
    }
  }

  least
}
