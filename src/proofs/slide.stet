part of slide

// In these, a line is parallel to the edge, and given as `tilt` gives it. `at` counts columns from
// `start`.

spec fn line_is_over(slope: Edge, edge: Edge, start: Int, z: Int, line: Int) -> Bool {
  gap_above(slope, z, 0) * edge.width() <= (line + edge.rise() * (z - start)) * slope.width()
}

spec fn line_clears_slope(slope: Edge, edge: Edge, start: Int, at: Int, line: Int) -> Bool {
  if slope.left.z <= start + at < slope.right.z {
    line_is_over(slope, edge, start, start + at, line)
      and line_is_over(slope, edge, start, start + at + 1, line)
  }
}

spec fn line_clears(
  ground: Ground,
  slopes: [Edge],
  edge: Edge,
  start: Int,
  at: Int,
  line: Int,
) -> Bool {
  0 <= start + at - ground.start < ground.levels.size
    and ground.levels[start + at - ground.start] * edge.width()
      <= line + edge.rise() * at + min(edge.rise(), 0)
    and every slope in slopes { line_clears_slope(slope, edge, start, at, line) }
}

spec fn is_lowest_line(
  ground: Ground,
  slopes: [Edge],
  edge: Edge,
  start: Int,
  at: Int,
  line: Int,
) -> Bool {
  line_clears(ground, slopes, edge, start, at, line)
    and not line_clears(ground, slopes, edge, start, at, line - 1)
}

proof fn near_side_decides(
  slope: Edge,
  edge: Edge,
  start: Int,
  at: Int,
  z: Int,
  height: Int,
  line: Int,
) {
  require edge.width() > 0, slope.left.z <= start + at < slope.right.z
  require z
    == start + at + if slope.rise() * edge.width() > edge.rise() * slope.width() { 1 } else { 0 }
  require (height - 1) * slope.width()
    < gap_above(slope, z, 0) * edge.width()
    <= height * slope.width()
  require line >= height - edge.rise() * (z - start)
  claim line_clears_slope(slope, edge, start, at, line)
  claim not line_clears_slope(slope, edge, start, at, height - edge.rise() * (z - start) - 1)

  // The line gains on the slope from the near side to the far one.
  spec column = start + at
  spec room = (line + edge.rise() * at) * slope.width() - gap_above(slope, column, 0) * edge.width()
  spec gain = edge.rise() * slope.width() - slope.rise() * edge.width()
  proof mul_monotonic(height, line + edge.rise() * (z - start), slope.width())
  prove line_is_over(slope, edge, start, column, line) == (room >= 0)
  prove line_is_over(slope, edge, start, column + 1, line) == (room + gain >= 0)
}

proof fn line_higher(
  ground: Ground,
  slopes: [Edge],
  edge: Edge,
  start: Int,
  at: Int,
  line: Int,
  higher: Int,
) {
  claim if line_clears(ground, slopes, edge, start, at, line) and line <= higher {
    line_clears(ground, slopes, edge, start, at, higher)
  }
}

proof fn clears_higher(outline: [Edge], ground: Ground, z: Int, height: Int, higher: Int) {
  require clears(outline, ground, z, height), height <= higher
  claim clears(outline, ground, z, higher)

  prove every edge in outline { edge_clears(edge, ground, z, higher) } by {
    prove every slope in ground.slopes {
      every column in slope.left.z..slope.right.z { stays_over(edge, z, higher, slope, column) }
    } by {
      geometry.over_higher(edge, z, height, higher, slope, column)
    }
  }
}

proof fn rests_on_peak(
  edge: Edge,
  ground: Ground,
  first: Int,
  tilted: [Int],
  at: Int,
  peak: Int,
  height: Int,
) {
  spec start = first + edge.left.z
  spec line = (edge.left.r + height) * edge.width() - edge.rise() * at

  require every under in 0..tilted.size {
    is_lowest_line(ground, ground.slopes, edge, start, under, tilted[under])
  }

  require windows.is_largest(peak, tilted, at, at + edge.width())

  claim edge_clears(edge, ground, first + at, height) == (peak <= line)

  prove every under in at..at + edge.width() {
    (tilted[under] <= line)
      == (stays_above(
        edge,
        start + under - first - at,
        ground.levels[start + under - ground.start] - height,
      )
        and every slope in ground.slopes {
          stays_over(edge, first + at, height, slope, start + under)
        })
  } by {
    line_higher(ground, ground.slopes, edge, start, under, tilted[under], line)
    line_higher(ground, ground.slopes, edge, start, under, line, tilted[under] - 1)
  }
}
