// Rests an outline on uneven ground, at every position along it.
import ./geometry { Edge, gap_above, stays_above, stays_over }
import ./windows

part proofs/slide

// A level for each column from `start` on, and straight slopes that may stand above those levels.
pub data Ground { start: Int, levels: List<Int>, slopes: List<Edge> = [] }

// With its origin at (z, height), no edge of the outline dips into the ground.
pub spec fn clears(outline: [Edge], ground: Ground, z: Int, height: Int) -> Bool {
  every edge in outline { edge_clears(edge, ground, z, height) }
}

pub spec fn edge_clears(edge: Edge, ground: Ground, z: Int, height: Int) -> Bool {
  (every at, level in ground.levels { stays_above(edge, ground.start + at - z, level - height) })
    and every slope in ground.slopes {
      every column in slope.left.z..slope.right.z { stays_over(edge, z, height, slope, column) }
    }
}

// For `count` positions of the outline's origin, from z = `first` on, returns the lowest height at
// which it clears the ground, or `floor` if that's higher.
pub fn resting_heights(
  outline: [Edge],
  ground: Ground,
  first: Int,
  count: Size,
  floor: Int,
) -> List<Int> {
  require count > 0
  require every edge in outline {
    first + edge.left.z >= ground.start
      and first + count - 1 + edge.right.z <= ground.start + ground.levels.size
  }

  claim result.size == count
  claim every at in 0..count {
    result[at] >= floor and clears(outline, ground, first + at, result[at])
  }

  claim every at in 0..count {
    result[at] == floor or not clears(outline, ground, first + at, result[at] - 1)
  }

  var heights = List.filled(count, floor)
  for done, edge in outline {
    invariant every at in 0..count {
      heights[at] >= floor and clears(outline[..done], ground, first + at, heights[at])
    }

    // An upright edge covers no column, and its ends belong to its neighbors.
    if edge.width() > 0 {
      spec before = heights
      lift(edit heights, edge, ground, first)
      prove every at in 0..count { clears(outline[..done], ground, first + at, heights[at]) } by {
        clears_higher(outline[..done], ground, first + at, before[at], heights[at])
      }
    }
  }

  heights
}

// Raises each height just enough for one edge to clear the ground.
fn lift(edit heights: [Int], edge: Edge, ground: Ground, first: Int) {
  require edge.width() > 0, heights.size > 0
  require first + edge.left.z >= ground.start
  require first + heights.size - 1 + edge.right.z <= ground.start + ground.levels.size
  claim every at in 0..heights.size {
    heights[at] >= (old heights)[at] and edge_clears(edge, ground, first + at, heights[at])
  }

  claim every at in 0..heights.size {
    heights[at] == (old heights)[at] or not edge_clears(edge, ground, first + at, heights[at] - 1)
  }

  // Tilting the ground by the edge's slope makes the edge level, so it rests on the highest column
  // under it.
  (width, rise) = (edge.width(), edge.rise())
  tilted = tilt(ground, edge, first + edge.left.z, heights.size + width - 1)
  peaks = windows.maxima(tilted, width)
  for at in 0..heights.size {
    needed = peaks[at] + rise * at - edge.left.r * width
    if heights[at] * width < needed { heights[at] = needed.ceil_div(width) }
  }

  prove every at in 0..heights.size {
    edge_clears(edge, ground, first + at, heights[at])
      and (heights[at] == (old heights)[at]
        or not edge_clears(edge, ground, first + at, heights[at] - 1))
  } by {
    rests_on_peak(edge, ground, first, tilted, at, peaks[at], heights[at])
    rests_on_peak(edge, ground, first, tilted, at, peaks[at], heights[at] - 1)
  }
}

// For `count` columns from `start` on, returns the lowest line parallel to the edge that clears the
// ground in that column. A line is given by its height at z = `start`, times the edge's width.
// That's whole wherever the edge can be, so rounding up to it loses no position.
fn tilt(ground: Ground, edge: Edge, start: Int, count: Size) -> List<Int> {
  require edge.width() > 0,
    ground.start <= start,
    start + count <= ground.start + ground.levels.size
  claim result.size == count
  claim every at in 0..count {
    is_lowest_line(ground, ground.slopes, edge, start, at, result[at])
  }

  // A falling line is lowest at the right side of each column.
  (width, rise) = (edge.width(), edge.rise())
  levels = ground.levels[start - ground.start..]
  var lines = List.filled_by(count, at => levels[at] * width - rise * at - min(rise, 0))
  for done, slope in ground.slopes {
    invariant every at in 0..count {
      is_lowest_line(ground, ground.slopes[..done], edge, start, at, lines[at])
    }

    spec before = lines
    if slope.width() > 0 { clear_slope(edit lines, edge, start, slope) }
    prove every at in 0..count {
      line_clears(ground, ground.slopes[..done], edge, start, at, lines[at])
    } by {
      line_higher(ground, ground.slopes[..done], edge, start, at, before[at], lines[at])
    }
  }

  lines
}

// Raises each of those lines just enough to clear one slope.
fn clear_slope(edit lines: [Int], edge: Edge, start: Int, slope: Edge) {
  require edge.width() > 0, slope.width() > 0
  claim every at in 0..lines.size {
    lines[at] >= (old lines)[at] and line_clears_slope(slope, edge, start, at, lines[at])
  }

  claim every at in 0..lines.size {
    lines[at] == (old lines)[at] or not line_clears_slope(slope, edge, start, at, lines[at] - 1)
  }

  // The slope's rise in each column is split in two, since multiplying first could overflow.
  climb = slope.rise() * edge.width()
  (whole, fraction) = (climb.floor_div(slope.width()), climb.floor_mod(slope.width()))
  near_side = if climb > edge.rise() * slope.width() { 1 } else { 0 }
  for column in max(slope.left.z, start)..min(slope.right.z, start + lines.size) {
    z = column + near_side
    run = z - slope.left.z
    height = slope.left.r * edge.width() + whole * run + (fraction * run).ceil_div(slope.width())
    line = height - edge.rise() * (z - start)
    prove (height - 1) * slope.width()
      < gap_above(slope, z, 0) * edge.width()
      <= height * slope.width()
    proof near_side_decides(
      slope,
      edge,
      start,
      column - start,
      z,
      height,
      max(lines[column - start], line),
    )
    lines[column - start] = max(lines[column - start], line)
  }
}
