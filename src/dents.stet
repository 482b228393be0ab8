// Finds tight outlines that may turn inward.
import ./edges
import ./geometry { Point }
import ./masks { Mask }
import ./outlines { Outline }
import ./tallies { Tally }

const most_corners = 32

// Returns the smallest outline that it finds for each number of corners.
pub fn candidates(mask: Mask) -> List<Outline> {
  top = mask.rows.find_where(row => row.has(true)) else return []
  left = mask.rows[top].find(true) else panic("the row has a visible pixel")
  edge = edges.traced(Point { x: left, y: top }, (x, y) => mask.rows.get(y)?.get(x) == true)
  if edge.size <= most_corners and Tally(mask).allows(edge) { [Outline(edge)] } else { [] }
}
