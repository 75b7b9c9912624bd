part of step_warnings

// Less metal is never more in the way.
pub proof fn stays_clear(
  work: Workpiece,
  reach: Reach,
  before: [Int],
  lower: [Int],
  tolerance: Int,
) {
  require holds_part(work, reach.surface), before.size == work.radii.size, lower.size == before.size
  require every column in 0..lower.size { lower[column] <= before[column] }
  claim if is_clear(work, reach, before, tolerance) { is_clear(work, reach, lower, tolerance) }

  prove every z: Int, r: Int {
    if holder_is_free(work, reach, before, z, r) { holder_is_free(work, reach, lower, z, r) }
  }
}

// `left` is what the cutter leaves in this column from the raised path.
proof fn cut_from_path(
  work: Workpiece,
  reach: Reach,
  before: [Int],
  after: [Int],
  path: [Int],
  column: Int,
  left: Int,
  level: Int,
) {
  require holds_part(work, reach.surface), before.size == work.radii.size, after.size == before.size
  require every each in 0..after.size { after[each] == min(before[each], reach.surface[each]) }
  require holders.is_raised_path(work, reach, after, path)
  require 0 <= column < work.radii.size, work.radii[column] <= level < work.stock.radius
  require left == work.radii[column] or spares(work, reach.tool, path, column, left)
  require left == work.stock.radius or not spares(work, reach.tool, path, column, left + 1)
  claim (left <= level) == can_cut(work, reach, before, column, level)

  spec first = reach.tool.positions(work).start
  if left <= level {
    tools.spares_lower(work, reach.tool, path, column, level + 1, left + 1)
    prove every at in 0..path.size {
      all_stay_above(reach.tool.cutter.sides, column - (first + at), level + 1 - path[at])
        or cuts_freely(work, reach, before, at, path[at], column, level)
    }
  } else {
    tools.spares_lower(work, reach.tool, path, column, left, level + 1)
    prove every at in 0..path.size {
      every r: Int { not cuts_freely(work, reach, before, at, r, column, level) }
    } by {
      holders.misses_higher(work, reach.tool, after, first + at, r, path[at] - 1)
    }
  }
}
