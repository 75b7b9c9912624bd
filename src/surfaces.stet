// Arithmetic on surfaces. A surface is the radius of the metal in each column of the stock.

pub spec fn is_nowhere_above(surface: [Int], other: [Int]) -> Bool {
  every column in 0..surface.size { surface[column] <= other[column] }
}

pub spec fn area_between(upper: [Int], lower: [Int]) -> Int {
  range_list(0, upper.size).sum(column => max(upper[column] - lower[column], 0))
}

// The area that's under `upper` and over `lower`.
pub fn area_above(upper: [Int], lower: [Int]) -> Int {
  require upper.size == lower.size
  claim result >= 0
  claim (result == 0) == is_nowhere_above(upper, lower)
  claim result == area_between(upper, lower)

  var area = 0
  for column, radius in upper { area += max(radius - lower[column], 0) }
  area
}

// Takes a surface down to a tool's, wherever that's lower.
pub fn cut(edit surface: [Int], reached: [Int]) {
  require surface.size == reached.size
  claim every column in 0..surface.size {
    surface[column] == min((old surface)[column], reached[column])
  }

  claim surface.sum() == (old surface).sum() - area_between(old surface, reached)

  for column in 0..surface.size { surface[column] = min(surface[column], reached[column]) }
}
