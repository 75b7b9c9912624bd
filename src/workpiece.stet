// The bar in its chuck, and the part that's to be left of it. The bar leaves the jaws at z = 0.
import json { Json }
import ./geometry { Edge, Length, Point, max_microns, stays_below }
import ./windows

pub type Extent = Int where 1 <= it <= max_microns

pub data Stock is Json { radius: Extent, length: Extent }

// The jaws reach back from z = 0, and the body goes on behind them without end.
pub data Chuck is Json { jaw_radius: Extent, jaw_length: Length, body_radius: Extent }

// The metal that roughing leaves for finishing, on the radius and along the bar.
pub data Allowance is Json { radial: Length, axial: Length }

pub const no_allowance = Allowance { radial: 0, axial: 0 }

// Each number is a point's place in the profile, counted from 0.
pub type Mistake =
  | no_length
  | not_at_jaws
  | runs_backward(Int)
  | outside_stock(Int)
  | jaws_inside_stock

pub type Workpiece {
  pub readonly stock: Stock,
  pub readonly chuck: Chuck,
  pub readonly profile: List<Point>,
  pub readonly allowance: Allowance,
  pub readonly radii: List<Int>,  // The finished part's radius in each column of the stock.
}
  claim is_valid(@profile, @stock, @chuck)
  claim @radii.size == @stock.length
  claim every column in 0..@radii.size { 0 <= @radii[column] <= @stock.radius }
  claim every column in 0..@radii.size { is_rounded_up(@profile, column, @radii[column]) }

// The profile starts at the jaws, has some length, never runs backward and stays inside the stock,
// and the jaws are no narrower than the stock.
pub spec fn is_valid(profile: [Point], stock: Stock, chuck: Chuck) -> Bool {
  profile.size > 0
    and profile[0].z == 0
    and (any point in profile { point.z > 0 })
    and (every at in 1..profile.size { profile[at - 1].z <= profile[at].z })
    and (every point in profile {
      0 <= point.z <= stock.length and 0 <= point.r <= stock.radius
    })
    and chuck.jaw_radius >= stock.radius
}

// In this column, the line through the profile's points never rises above `level`.
spec fn is_under(profile: [Point], column: Int, level: Int) -> Bool {
  every at in 1..profile.size {
    stays_below(Edge.between(profile[at - 1], profile[at]), column, level)
  }
}

// This is the least whole radius that holds all of the part in this column.
spec fn is_rounded_up(profile: [Point], column: Int, radius: Int) -> Bool {
  is_under(profile, column, radius) and (radius == 0 or not is_under(profile, column, radius - 1))
}

pub fn Workpiece.new(
  profile: [Point],
  stock: Stock,
  chuck: Chuck,
  allowance: Allowance = no_allowance,
) -> Workpiece {
  claim succeeds == is_valid(profile, stock, chuck)
  claim if succeeds {
    result.profile == profile
      and result.stock == stock
      and result.chuck == chuck
      and result.allowance == allowance
  }

  if chuck.jaw_radius < stock.radius { fail Mistake.jaws_inside_stock }
  for at, point in profile {
    if at == 0 and point.z != 0 { fail Mistake.not_at_jaws }
    if at > 0 and point.z < profile[at - 1].z { fail Mistake.runs_backward(at) }
    if not stock.holds(point) { fail Mistake.outside_stock(at) }
  }

  if profile.all(point => point.z == 0) { fail Mistake.no_length }
  Workpiece { stock, chuck, profile, allowance, radii: column_radii(profile, stock) }
}

fn Stock.holds(self, point: Point) -> Bool { 0 <= point.z <= @length and 0 <= point.r <= @radius }

pub fn Stock.area(self) -> Int { @radius * @length }

// The radius in each column, before anything is cut.
pub fn Stock.fresh_surface(self) -> List<Int> { List.filled(@length, Int(@radius)) }

fn column_radii(profile: [Point], stock: Stock) -> List<Int> {
  require profile.size > 0, every point in profile { stock.holds(point) }
  claim result.size == stock.length
  claim every column in 0..result.size { 0 <= result[column] <= stock.radius }
  claim every column in 0..result.size { is_rounded_up(profile, column, result[column]) }

  var radii = List.filled(stock.length, 0)
  for at in 1..profile.size {
    spec before = radii
    cover(edit radii, Edge.between(profile[at - 1], profile[at]))
    prove every column in 0..radii.size { is_under(profile[..at], column, radii[column]) } by {
      is_under_higher(profile[..at], column, before[column], radii[column])
    }
  }

  radii
}

proof fn is_under_higher(profile: [Point], column: Int, level: Int, higher: Int) {
  require is_under(profile, column, level), level <= higher
  claim is_under(profile, column, higher)
}

// Raises each radius just enough to hold the edge.
fn cover(edit radii: [Int], edge: Edge) {
  require edge.left.z >= 0, edge.right.z <= radii.size
  claim every column in 0..radii.size {
    radii[column] >= old radii[column] and stays_below(edge, column, radii[column])
  }

  claim every column in 0..radii.size {
    radii[column] == old radii[column] or not stays_below(edge, column, radii[column] - 1)
  }

  claim every column in 0..radii.size {
    radii[column] <= max(old radii[column], max(edge.left.r, edge.right.r))
  }

  for column in edge.left.z..edge.right.z {
    high_side = if edge.rise() > 0 { column + 1 } else { column }
    radius = edge.left.r + (edge.rise() * (high_side - edge.left.z)).ceil_div(edge.width())
    radii[column] = max(radii[column], radius)
  }
}

// The straight pieces of the profile, apart from those that run along the axis.
pub fn Workpiece.pieces(self) -> List<Edge> {
  claim every piece in result {
    (piece.left.r > 0 or piece.right.r > 0) and any at in 1..@profile.size {
      piece.left == @profile[at - 1] and piece.right == @profile[at]
    }
  }

  claim every at in 1..@profile.size {
    if @profile[at - 1].r > 0 or @profile[at].r > 0 {
      result.has(Edge { left: @profile[at - 1], right: @profile[at] })
    }
  }

  List
    .filled_by(@profile.size - 1, at => Edge { left: @profile[at], right: @profile[at + 1] })
    .filter(piece => piece.left.r > 0 or piece.right.r > 0)
}

// The radius of the chuck or the rounded part in this column, or 0 if there's nothing there.
pub fn Workpiece.radius_at(self, column: Int) -> Length {
  if column < -@chuck.jaw_length {
    @chuck.body_radius
  } else if column < 0 {
    @chuck.jaw_radius
  } else if column < @stock.length {
    @radii[column]
  } else {
    0
  }
}

// The radius of the roughed shape in this column, or 0 if it has nothing there.
pub spec fn roughed_radius(work: Workpiece, column: Int) -> Int {
  claim 0 <= result <= work.stock.radius

  if column < 0 or column >= work.radii.size { return 0 }

  (radial, axial) = (work.allowance.radial, work.allowance.axial)
  highest =
    work.radii[max(column - axial, 0)..min(column + axial + 1, work.radii.size)].max() else 0
  if highest == 0 { 0 } else { min(highest + radial, work.stock.radius) }
}

// The staircase that roughing tools rest on, with a radius for each column of the stock.
pub fn Workpiece.roughed(self) -> List<Int> {
  claim result.size == @stock.length
  claim every column, radius in result { radius == roughed_radius(self, column) }

  // A window that's as long as the bar on each side already holds all of it.
  margin = List.filled(min(@allowance.axial, @stock.length), 0)
  highest = windows.maxima(margin + @radii + margin, 2 * margin.size + 1)
  highest.map(radius => if radius == 0 {
    0
  } else {
    min(radius + @allowance.radial, @stock.radius)
  })
}
