// Finds where an outline doubles back along itself.
import ./geometry { Edge, Point, gap_above, max_microns }

part proofs/overlap

// Two of the sides, neighbors or not, share more than a single point.
pub spec fn doubles_back(sides: [Edge]) -> Bool {
  any point: Point { is_on_shared_stretch(sides, point) }
}

// A shared stretch ends at two corners, so it's enough to look at whole microns.
pub spec fn is_on_shared_stretch(sides: [Edge], point: Point) -> Bool {
  any first in 0..sides.size {
    any second in 0..first {
      any other: Point { share(sides[first], sides[second], point, other) }
    }
  }
}

// These are two different points, and each is on both edges.
pub spec fn share(a: Edge, b: Edge, point: Point, other: Point) -> Bool {
  point != other and is_on(point, a) and is_on(point, b) and is_on(other, a) and is_on(other, b)
}

pub spec fn is_on(point: Point, edge: Edge) -> Bool {
  gap_above(edge, point.z, point.r) == 0
    and edge.left.z <= point.z <= edge.right.z
    and min(edge.left.r, edge.right.r) <= point.r <= max(edge.left.r, edge.right.r)
}

// A line's step from one whole point to the next, and then which of the parallel lines it is.
type Line = (Int, Int, Int)

// A side, as the part of its line from `start` to `end`. Those are r if it's upright, and else z.
data Stretch { line: Line, start: Int, end: Int, first_corner: Point }

// Returns a corner on a stretch that two of the sides share, if there is one.
pub fn find(sides: [Edge]) -> Point? {
  claim (result is not none) == doubles_back(sides)
  claim if result is some(corner) {
    is_on_shared_stretch(sides, corner)
      and any side in sides { corner == side.left or corner == side.right }
  }

  // Once they're in order along each line, if any two overlap then two neighbors do.
  stretches = sides.map(side => stretch_of(side))
  order = List
    .filled_by(sides.size, at => at)
    .filter(at => stretches[at].start < stretches[at].end)
    .sorted_by(at => (stretches[at].line, stretches[at].start))
  for at in 1..order.size {
    (earlier, later) = (stretches[order[at - 1]], stretches[order[at]])
    if later.line == earlier.line and later.start < earlier.end {
      proof overlap_is_shared(sides, order[at - 1], order[at], earlier, later)
      return later.first_corner
    }
  }

  proof none_is_shared(sides, stretches, order)
  none
}

fn stretch_of(side: Edge) -> Stretch {
  claim is_stretch_of(result, side)

  (left, right) = (side.left, side.right)
  if side.width() == 0 {
    (low, high) = if left.r < right.r { (left, right) } else { (right, left) }
    return Stretch { line: (0, 1, -left.z), start: low.r, end: high.r, first_corner: low }
  }

  steps = side.width().gcd(side.rise())
  (run, rise) = (side.width() / steps, side.rise() / steps)
  proof reduces(side.width(), side.rise(), run, rise)
  Stretch {
    line: (run, rise, run * left.r - rise * left.z),
    start: left.z,
    end: right.z,
    first_corner: left,
  }
}
