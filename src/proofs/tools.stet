part of tools

proof fn safe_clears(work: Workpiece, tool: Tool, ground: [Int], start: Int, z: Int, r: Int) {
  require is_safe(work, tool, z, r), r >= -max_microns
  require -4 * max_microns <= start <= 4 * max_microns, ground.size <= 8 * max_microns
  require every at in 0..ground.size { ground[at] == ground_level(work.keep_out(start + at)) }
  claim slide.clears(tool.cutter.sides + tool.holder.sides, ground, z - start, r)
}

proof fn safe_higher(work: Workpiece, tool: Tool, z: Int, r: Int, higher: Int) {
  require is_safe(work, tool, z, r), higher >= r
  claim is_safe(work, tool, z, higher)
}

proof fn spares_lower(
  work: Workpiece,
  tool: Tool,
  path: [Int],
  column: Int,
  level: Int,
  lower: Int,
) {
  claim if spares(work, tool, path, column, level) and lower <= level {
    spares(work, tool, path, column, lower)
  }
}

proof fn upside_down(
  work: Workpiece,
  tool: Tool,
  path: [Int],
  mirrored: [Edge],
  negated: [Int],
  column: Int,
  level: Int,
) {
  require mirrored == tool.cutter.sides.map(edge => edge.mirrored())
  require negated.size == path.size, every at in 0..path.size { negated[at] == -path[at] }
  claim spares(work, tool, path, column, level)
    == slide.clears(mirrored, negated, 1 - tool.positions(work).start + column, -level)

  spec start = tool.positions(work).start
  prove every at in 0..path.size {
    all_stay_above(mirrored, at - (1 - start + column), negated[at] + level)
      == all_stay_above(tool.cutter.sides, column - (start + at), level - path[at])
  }
}
