part of holders

pub proof fn misses_higher(work: Workpiece, tool: Tool, metal: [Int], z: Int, r: Int, higher: Int) {
  require metal.size == work.radii.size
  claim if misses_stock(work, tool, metal, z, r) and r <= higher {
    misses_stock(work, tool, metal, z, higher)
  }
}

proof fn misses_is_clear(
  work: Workpiece,
  tool: Tool,
  metal: [Int],
  ground: Ground,
  z: Int,
  r: Int,
) {
  require metal.size == work.radii.size, r >= -max_microns, ground.slopes.is_empty()
  require every side in tool.holder.sides {
    ground.start <= z + side.left.z and z + side.right.z <= ground.start + ground.levels.size
  }

  require every at, level in ground.levels {
    column = ground.start + at
    level
      == if 0 <= column < metal.size and metal[column] > work.radii[column] {
        metal[column]
      } else {
        air
      }
  }

  claim misses_stock(work, tool, metal, z, r) == slide.clears(tool.holder.sides, ground, z, r)
}
