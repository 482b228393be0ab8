// Helpers that the tests of several modules share.
import ./geometry { Point }
import ./masks { Mask }
import ./silhouettes { Silhouette }

pub fn points(pairs: [(Int, Int)]) -> List<Point> { pairs.map(((x, y)) => Point { x, y }) }

pub fn merged(frames: [Mask]) -> Silhouette {
  var silhouette = Silhouette.blank(frames[0].width, frames[0].rows.size)
  for frame in frames { silhouette.add_frame(frame) }
  silhouette
}

// Takes a drawing whose rows are separated by spaces.
pub fn drawn(rows: Str) -> Silhouette { merged([masks.parse(rows.replace(" ", "\n"))]) }
