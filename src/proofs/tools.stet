part of tools

proof fn safe_clears(work: Workpiece, tool: Tool, ground: Ground, z: Int, r: Int) {
  require is_safe(work, tool, z, r), r >= -max_microns
  require -4 * max_microns <= ground.start <= 4 * max_microns, ground.levels.size <= 8 * max_microns
  require ground.slopes == work.pieces()
  require every at, level in ground.levels {
    column = ground.start + at
    stair = if tool.use == :roughing { roughed_radius(work, column) } else { 0 }
    level == if column < 0 { Int(work.radius_at(column)) } else if stair > 0 { stair } else { air }
  }

  claim slide.clears(tool.cutter.sides + tool.holder.sides, ground, z, r)
}

pub proof fn safe_higher(work: Workpiece, tool: Tool, z: Int, r: Int, higher: Int) {
  require is_safe(work, tool, z, r), higher >= r
  claim is_safe(work, tool, z, higher)

  prove every side in tool.cutter.sides + tool.holder.sides {
    side_is_safe(work, side, z, higher)
  } by {
    prove every piece in work.pieces() {
      every column in piece.left.z..piece.right.z { stays_over(side, z, higher, piece, column) }
    } by {
      geometry.over_higher(side, z, r, higher, piece, column)
    }
  }
}

// The cutter is never below the roughed shape, so nor is what it leaves.
proof fn safe_leaves_allowance(work: Workpiece, tool: Tool, path: [Int], column: Int, left: Int) {
  require tool.use == :roughing, 0 <= column < work.stock.length, left >= 0
  require every at in 0..path.size {
    is_safe(work, tool, tool.positions(work).start + at, path[at])
  }

  require left == work.stock.radius or not spares(work, tool, path, column, left + 1)
  claim left >= roughed_radius(work, column)

  spec level = roughed_radius(work, column)
  if level > 0 {
    prove spares(work, tool, path, column, level)
    spares_lower(work, tool, path, column, level, left + 1)
  }
}

pub proof fn spares_lower(
  work: Workpiece,
  tool: Tool,
  path: [Int],
  column: Int,
  level: Int,
  lower: Int,
) {
  claim if spares(work, tool, path, column, level) and lower <= level {
    spares(work, tool, path, column, lower)
  }
}

proof fn upside_down(
  work: Workpiece,
  tool: Tool,
  path: [Int],
  mirrored: [Edge],
  negated: Ground,
  column: Int,
  level: Int,
) {
  require mirrored == tool.cutter.sides.map(edge => edge.mirrored())
  require negated.start == 0, negated.slopes.is_empty(), negated.levels.size == path.size
  require every at in 0..path.size { negated.levels[at] == -path[at] }
  claim spares(work, tool, path, column, level)
    == slide.clears(mirrored, negated, 1 - tool.positions(work).start + column, -level)

  spec start = tool.positions(work).start
  prove every at in 0..path.size {
    all_stay_above(mirrored, at - (1 - start + column), negated.levels[at] + level)
      == all_stay_above(tool.cutter.sides, column - (start + at), level - path[at])
  }
}
