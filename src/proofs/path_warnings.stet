part of path_warnings

// Less metal is never more in the way.
proof fn stays_clear(work: Workpiece, reach: Reach, tolerance: Int) {
  require are_listed(work, reach.tool, reach.path, reach.surface, tolerance, [])
  claim every metal: [Int] {
    if metal.size == reach.surface.size
        and every column, left in metal { left <= reach.surface[column] } {
      are_listed(work, reach.tool, reach.path, metal, tolerance, [])
    }
  }
}

// Coming out by `distance` clears the holder just where that's as much as the depth.
proof fn depths_are_exact(
  work: Workpiece,
  reach: Reach,
  metal: [Int],
  raised: [Int],
  depths: [Int],
  distance: Int,
) {
  spec first = reach.tool.positions(work).start

  require metal.size == work.radii.size, holders.is_raised_path(work, reach, metal, raised)
  require depths.size == raised.size, distance >= 0
  require every at, depth in depths { depth == raised[at] - reach.path[at] }

  claim every at, r in reach.path {
    misses_stock(work, reach.tool, metal, first + at, r + distance) == (depths[at] <= distance)
  } by {
    holders.misses_higher(work, reach.tool, metal, first + at, raised[at], r + distance)
    holders.misses_higher(work, reach.tool, metal, first + at, r + distance, raised[at] - 1)
  }
}
