// Finds where an outline doubles back along itself.
import ./geometry { Edge, Point, gap_above }

// Two of the sides, neighbors or not, share more than a single point.
pub spec fn doubles_back(sides: [Edge]) -> Bool {
  any point: Point { is_on_shared_stretch(sides, point) }
}

// A shared stretch ends at two corners, so it's enough to look at whole microns.
pub spec fn is_on_shared_stretch(sides: [Edge], point: Point) -> Bool {
  any first in 0..sides.size {
    any second in 0..first {
      any other: Point { share(sides[first], sides[second], point, other) }
    }
  }
}

// These are two different points, and each is on both edges.
pub spec fn share(a: Edge, b: Edge, point: Point, other: Point) -> Bool {
  point != other and is_on(point, a) and is_on(point, b) and is_on(other, a) and is_on(other, b)
}

pub spec fn is_on(point: Point, edge: Edge) -> Bool {
  gap_above(edge, point.z, point.r) == 0
    and edge.left.z <= point.z <= edge.right.z
    and min(edge.left.r, edge.right.r) <= point.r <= max(edge.left.r, edge.right.r)
}
