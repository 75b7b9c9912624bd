// Points and straight edges, in whole microns. z runs along the bar, away from the chuck, and r
// runs outward from its axis. Column c is the strip from z = c to z = c + 1.
import ./overlap

// Ten meters. The work and the memory grow with each micron of length.
pub const max_microns = 10_000_000

pub type Coordinate = Int where -max_microns <= it <= max_microns
pub type Length = Int where 0 <= it <= max_microns

pub data Point { z: Coordinate, r: Coordinate }
pub data Edge { left: Point, right: Point } where left.z <= right.z

// The columns from `start` up to, but not including, `end`.
pub data Span { start: Int, end: Int }

pub fn Span.size(self) -> Int { @end - @start }

pub fn Edge.between(a: Point, b: Point) -> Edge {
  claim (result.left == a and result.right == b) or (result.left == b and result.right == a)

  if a.z <= b.z { Edge { left: a, right: b } } else { Edge { left: b, right: a } }
}

pub fn Edge.width(self) -> Int { @right.z - @left.z }
pub fn Edge.rise(self) -> Int { @right.r - @left.r }

// The edge as a mirror at z = 0 shows it.
pub fn Edge.mirrored(self) -> Edge {
  Edge { left: Point { z: -@right.z, r: @right.r }, right: Point { z: -@left.z, r: @left.r } }
}

// Its sides join each corner to the next, and the last back to the first.
pub type Polygon { pub readonly corners: List<Point>, pub readonly sides: List<Edge> }
  claim @sides.size == @corners.size and @corners.size >= 3
  claim every at in 0..@corners.size {
    @sides[at] == Edge.between(@corners[at], @corners[(at + 1) % @corners.size])
  }

  // No part of it is a line of no thickness, and nor is it just a point.
  claim not overlap.doubles_back(@sides)
  claim any corner in @corners { corner != @corners[0] }

// The corner is on a stretch that two sides share.
pub data DoublesBack { corner: Point }

pub fn Polygon.new(corners: [Point]) -> Polygon {
  require corners.size >= 3, corners.any(corner => corner != corners[0])
  claim fails == overlap.doubles_back(sides_of(corners))
  claim if succeeds { result.corners == corners }

  sides = sides_of(corners)
  if overlap.find(sides) is some(corner) { fail DoublesBack { corner } }
  Polygon { corners, sides }
}

fn sides_of(corners: [Point]) -> List<Edge> {
  List.filled_by(corners.size, at => Edge.between(corners[at], corners[(at + 1) % corners.size]))
}

// The columns between the leftmost and the rightmost of these edges.
pub fn span_of(edges: [Edge]) -> Span {
  require edges.size > 0
  claim -max_microns <= result.start <= result.end <= max_microns
  claim every edge in edges { result.start <= edge.left.z and edge.right.z <= result.end }

  var span = Span { start: edges[0].left.z, end: edges[0].right.z }
  for edge in edges {
    span = Span { start: min(span.start, edge.left.z), end: max(span.end, edge.right.z) }
  }

  span
}

// How far the edge's line is above the point (z, r), times the edge's width so that it's exact.
pub spec fn gap_above(edge: Edge, z: Int, r: Int) -> Int {
  (edge.left.r - r) * (edge.right.z - edge.left.z)
    + (edge.right.r - edge.left.r) * (z - edge.left.z)
}

// No point of the edge in this column is below `level`. An edge is straight, so it's enough to look
// at the column's two sides.
pub spec fn stays_above(edge: Edge, column: Int, level: Int) -> Bool {
  if edge.left.z <= column < edge.right.z {
    gap_above(edge, column, level) >= 0 and gap_above(edge, column + 1, level) >= 0
  }
}

// No point of the edge in this column is above `level`.
pub spec fn stays_below(edge: Edge, column: Int, level: Int) -> Bool {
  if edge.left.z <= column < edge.right.z {
    gap_above(edge, column, level) <= 0 and gap_above(edge, column + 1, level) <= 0
  }
}

// No point of any of the edges in this column is below `level`.
pub spec fn all_stay_above(edges: [Edge], column: Int, level: Int) -> Bool {
  every edge in edges { stays_above(edge, column, level) }
}

// With its origin moved to (z, r), no point of the edge in this column is below the slope.
pub spec fn stays_over(edge: Edge, z: Int, r: Int, slope: Edge, column: Int) -> Bool {
  if edge.left.z <= column - z < edge.right.z and slope.left.z <= column < slope.right.z {
    is_over_at(edge, z, r, slope, column) and is_over_at(edge, z, r, slope, column + 1)
  }
}

pub spec fn is_over_at(edge: Edge, z: Int, r: Int, slope: Edge, along: Int) -> Bool {
  gap_above(edge, along - z, -r) * (slope.right.z - slope.left.z)
    >= gap_above(slope, along, 0) * (edge.right.z - edge.left.z)
}

pub proof fn over_higher(edge: Edge, z: Int, r: Int, higher: Int, slope: Edge, column: Int) {
  require stays_over(edge, z, r, slope, column), r <= higher
  claim stays_over(edge, z, higher, slope, column)
}

test "a polygon is closed, and each side runs from left to right" {
  (a, b, c) = (Point { z: 0, r: 0 }, Point { z: 4, r: 9 }, Point { z: -3, r: 7 })
  expect Polygon([a, b, c]).sides
    == [Edge { left: a, right: b }, Edge { left: c, right: b }, Edge { left: c, right: a }]
  expect span_of(Polygon([a, b, c]).sides) == Span { start: -3, end: 4 }
}
