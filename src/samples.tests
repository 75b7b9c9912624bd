// Small shapes that the tests share.
import ./geometry { Point }
import ./workpiece { Chuck, Stock, Workpiece }

pub fn points(pairs: [(Int, Int)]) -> List<Point> { pairs.map(((z, r)) => Point { z, r }) }

// A part in a chuck that's no wider than its stock.
pub fn bar(radius: Int, length: Int, profile: [(Int, Int)]) -> Workpiece {
  chuck = Chuck { jaw_radius: radius, jaw_length: 0, body_radius: radius }
  Workpiece(points(profile), Stock { radius, length }, chuck)
}
