part of tools

proof fn stays_above_air(edge: Edge, column: Int, level: Int) {
  require level <= -max_microns
  claim stays_above(edge, column, level)
}

proof fn safe_clears(work: Workpiece, tool: Tool, ground: [Int], start: Int, z: Int, r: Int) {
  require is_safe(work, tool, z, r), r >= -max_microns
  require -4 * max_microns <= start <= 4 * max_microns, ground.size <= 8 * max_microns
  require every at in 0..ground.size { ground[at] == ground_level(work.keep_out(start + at)) }
  claim slide.clears(tool.cutter.sides + tool.holder.sides, ground, z - start, r)

  prove every at in 0..ground.size {
    every edge in tool.cutter.sides + tool.holder.sides {
      stays_above(edge, at - (z - start), ground[at] - r)
    }
  } by {
    stays_above_air(edge, at - (z - start), air - r)
  }
}

proof fn safe_higher(work: Workpiece, tool: Tool, z: Int, r: Int, higher: Int) {
  require is_safe(work, tool, z, r), higher >= r
  claim is_safe(work, tool, z, higher)
}

proof fn spares_lower(
  work: Workpiece,
  tool: Tool,
  path: [Int],
  column: Int,
  level: Int,
  lower: Int,
) {
  claim if spares(work, tool, path, column, level) and lower <= level {
    spares(work, tool, path, column, lower)
  }
}

proof fn mirror_image(edges: [Edge], mirrored: [Edge], column: Int, level: Int) {
  require mirrored == edges.map(edge => edge.mirrored())
  claim all_stay_above(mirrored, -column - 1, level) == all_stay_above(edges, column, level)

  prove every at in 0..edges.size {
    stays_above(mirrored[at], -column - 1, level) == stays_above(edges[at], column, level)
  }
}

proof fn upside_down(
  work: Workpiece,
  tool: Tool,
  path: [Int],
  mirrored: [Edge],
  negated: [Int],
  column: Int,
  level: Int,
) {
  require mirrored == tool.cutter.sides.map(edge => edge.mirrored())
  require negated.size == path.size, every at in 0..path.size { negated[at] == -path[at] }
  claim spares(work, tool, path, column, level)
    == slide.clears(mirrored, negated, 1 - tool.positions(work).start + column, -level)

  spec start = tool.positions(work).start
  prove every at in 0..path.size {
    all_stay_above(mirrored, at - (1 - start + column), negated[at] + level)
      == all_stay_above(tool.cutter.sides, column - (start + at), level - path[at])
  } by {
    mirror_image(tool.cutter.sides, mirrored, column - (start + at), level - path[at])
  }
}
