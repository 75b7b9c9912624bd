part of step_warnings

// Less metal is never more in the way.
pub proof fn stays_clear(
  work: Workpiece,
  reach: Reach,
  before: [Int],
  lower: [Int],
  tolerance: Int,
) {
  require holds_part(work, reach.surface), before.size == work.radii.size, lower.size == before.size
  require every column in 0..lower.size { lower[column] <= before[column] }
  claim if is_clear(work, reach, before, tolerance) { is_clear(work, reach, lower, tolerance) }

  prove every z: Int, r: Int {
    if holder_is_free(work, reach, before, z, r) { holder_is_free(work, reach, lower, z, r) }
  }
}

// With the tool's origin at (z, r), its holder is outside what `metal` has above the part.
pub spec fn is_over(work: Workpiece, tool: Tool, metal: [Int], z: Int, r: Int) -> Bool {
  every column, finished in work.radii {
    metal[column] <= finished or all_stay_above(tool.holder.sides, column - z, metal[column] - r)
  }
}

pub spec fn is_lowest_over(work: Workpiece, reach: Reach, metal: [Int], path: [Int]) -> Bool {
  first = reach.tool.positions(work).start
  path.size == reach.path.size and every at in 0..path.size {
    path[at] >= reach.path[at]
      and is_over(work, reach.tool, metal, first + at, path[at])
      and (path[at] == reach.path[at]
        or not is_over(work, reach.tool, metal, first + at, path[at] - 1))
  }
}

pub proof fn over_higher(work: Workpiece, tool: Tool, metal: [Int], z: Int, r: Int, higher: Int) {
  require metal.size == work.radii.size
  claim if is_over(work, tool, metal, z, r) and r <= higher {
    is_over(work, tool, metal, z, higher)
  }
}

proof fn over_is_clear(work: Workpiece, tool: Tool, metal: [Int], ground: Ground, z: Int, r: Int) {
  require metal.size == work.radii.size, r >= -max_microns, ground.slopes.is_empty()
  require every side in tool.holder.sides {
    ground.start <= z + side.left.z and z + side.right.z <= ground.start + ground.levels.size
  }

  require every at, level in ground.levels {
    column = ground.start + at
    level
      == if 0 <= column < metal.size and metal[column] > work.radii[column] {
        metal[column]
      } else {
        air
      }
  }

  claim is_over(work, tool, metal, z, r) == slide.clears(tool.holder.sides, ground, z, r)
}

// `left` is what the cutter leaves in this column from the raised path.
proof fn cut_from_path(
  work: Workpiece,
  reach: Reach,
  before: [Int],
  after: [Int],
  path: [Int],
  column: Int,
  left: Int,
  level: Int,
) {
  require holds_part(work, reach.surface), before.size == work.radii.size, after.size == before.size
  require every each in 0..after.size { after[each] == min(before[each], reach.surface[each]) }
  require is_lowest_over(work, reach, after, path)
  require 0 <= column < work.radii.size, work.radii[column] <= level < work.stock.radius
  require left == work.radii[column] or spares(work, reach.tool, path, column, left)
  require left == work.stock.radius or not spares(work, reach.tool, path, column, left + 1)
  claim (left <= level) == can_cut(work, reach, before, column, level)

  spec first = reach.tool.positions(work).start
  if left <= level {
    tools.spares_lower(work, reach.tool, path, column, level + 1, left + 1)
    prove every at in 0..path.size {
      all_stay_above(reach.tool.cutter.sides, column - (first + at), level + 1 - path[at])
        or cuts_freely(work, reach, before, at, path[at], column, level)
    }
  } else {
    tools.spares_lower(work, reach.tool, path, column, left, level + 1)
    prove every at in 0..path.size {
      every r: Int { not cuts_freely(work, reach, before, at, r, column, level) }
    } by {
      over_higher(work, reach.tool, after, first + at, r, path[at] - 1)
    }
  }
}
