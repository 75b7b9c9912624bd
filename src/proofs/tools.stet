part of tools

proof fn stays_above_air(edge: Edge, column: Int, level: Int) {
  require level <= -max_microns
  claim stays_above(edge, column, level)
}

proof fn safe_clears(work: Workpiece, tool: Tool, ground: [Int], start: Int, z: Int, r: Int) {
  require is_safe(work, tool, z, r), r >= -max_microns
  require -4 * max_microns <= start <= 4 * max_microns, ground.size <= 8 * max_microns
  require every at in 0..ground.size { ground[at] == ground_level(work.keep_out(start + at)) }
  claim slide.clears(tool.cutter + tool.holder, ground, z - start, r)

  prove every at in 0..ground.size {
    every edge in tool.cutter + tool.holder { stays_above(edge, at - (z - start), ground[at] - r) }
  } by {
    stays_above_air(edge, at - (z - start), air - r)
  }
}
