// Rests an outline on uneven ground, at every position along it.
import ./geometry { Edge, all_stay_above, stays_above }
import ./windows

// Ground is a level for each column. With its origin at column `origin` and this height, no edge of
// the outline dips into the ground.
pub spec fn clears(outline: [Edge], ground: [Int], origin: Int, height: Int) -> Bool {
  every column in 0..ground.size {
    all_stay_above(outline, column - origin, ground[column] - height)
  }
}

// For `count` positions of the outline's origin, from column `first` on, returns the lowest height
// at which it clears the ground, or `floor` if that's higher.
pub fn resting_heights(
  outline: [Edge],
  ground: [Int],
  first: Int,
  count: Size,
  floor: Int,
) -> List<Int> {
  require count > 0
  require every edge in outline {
    first + edge.left.z >= 0 and first + count - 1 + edge.right.z <= ground.size
  }

  claim result.size == count
  claim every at in 0..count {
    result[at] >= floor and clears(outline, ground, first + at, result[at])
  }

  claim every at in 0..count {
    result[at] == floor or not clears(outline, ground, first + at, result[at] - 1)
  }

  var heights = List.filled(count, floor)
  for done, edge in outline {
    invariant every at in 0..count {
      heights[at] >= floor and clears(outline[..done], ground, first + at, heights[at])
    }

    // An upright edge covers no column, and its ends belong to its neighbors.
    if edge.width() > 0 { lift(edit heights, edge, ground, first) }
  }

  heights
}

spec fn edge_clears(edge: Edge, ground: [Int], origin: Int, height: Int) -> Bool {
  every column in 0..ground.size { stays_above(edge, column - origin, ground[column] - height) }
}

// Raises each height just enough for one edge to clear the ground.
fn lift(edit heights: [Int], edge: Edge, ground: [Int], first: Int) {
  require edge.width() > 0, heights.size > 0
  require first + edge.left.z >= 0, first + heights.size - 1 + edge.right.z <= ground.size
  claim every at in 0..heights.size {
    heights[at] >= (old heights)[at] and edge_clears(edge, ground, first + at, heights[at])
  }

  claim every at in 0..heights.size {
    heights[at] == (old heights)[at] or not edge_clears(edge, ground, first + at, heights[at] - 1)
  }

  // Tilting the ground by the edge's slope makes the edge level, so it rests on the highest column
  // under it. Levels are multiplied by the edge's width, which keeps them whole.
  (width, rise) = (edge.width(), edge.rise())
  start = first + edge.left.z
  tilted = List.filled_by(heights.size + width - 1, at => ground[start + at] * width - rise * at)
  peaks = windows.maxima(tilted, width)

  // A falling edge is lowest at the right side of each column.
  underside = edge.left.r * width + min(rise, 0)
  for at in 0..heights.size {
    needed = peaks[at] + rise * at - underside
    if heights[at] * width < needed { heights[at] = needed.ceil_div(width) }
  }
}
