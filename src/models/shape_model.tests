// Slow models of shapes, which work in exact fractions or try every point.
import ../geometry { Point }
import ../workpiece { Workpiece }

// The roughed shape in a column of the stock.
pub fn model_roughed(work: Workpiece, column: Int) -> Int {
  var highest = 0
  for other, radius in work.radii {
    if (other - column).abs() <= work.allowance.axial { highest = max(highest, radius) }
  }

  if highest == 0 { 0 } else { min(highest + work.allowance.radial, work.stock.radius) }
}

// The heights of a segment at a column's two sides, as fractions. It's empty if they don't meet.
pub fn heights_in(a: Point, b: Point, column: Int) -> List<(Int, Int)> {
  if not (a.z <= column < b.z) { return [] }
  [column, column + 1].map(z => (a.r * (b.z - z) + b.r * (z - a.z), b.z - a.z))
}

fn whole_points(a: (Int, Int), b: (Int, Int)) -> List<(Int, Int)> {
  var found = List<(Int, Int)>()
  for z in min(a.0, b.0)..=max(a.0, b.0) {
    for r in min(a.1, b.1)..=max(a.1, b.1) {
      if (z - a.0) * (b.1 - a.1) == (r - a.1) * (b.0 - a.0) { found.push((z, r)) }
    }
  }

  found
}

// Where an outline doubles back: the points of any two sides that share several.
pub fn doubled_points(corners: [(Int, Int)]) -> List<(Int, Int)> {
  sides =
    List.filled_by(corners.size, at => whole_points(corners[at], corners[(at + 1) % corners.size]))
  var doubled = List<(Int, Int)>()
  for at, side in sides {
    for earlier in sides[..at] {
      common = side.filter(point => earlier.has(point))
      if common.size > 1 { doubled.extend(common) }
    }
  }

  doubled
}
