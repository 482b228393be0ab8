// Helpers that the tests of several modules share.
import ./geometry { Point }

pub fn points(pairs: [(Int, Int)]) -> List<Point> { pairs.map(((x, y)) => Point { x, y }) }
