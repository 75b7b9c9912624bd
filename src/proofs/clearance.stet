part of clearance

proof fn safe_is_outside(work: Workpiece, tool: Tool, z: Int, r: Int, side: Edge, spot: Spot) {
  require is_safe(work, tool, z, r), -2 * max_microns <= z <= 2 * max_microns
  require tool.cutter.sides.has(side) or tool.holder.sides.has(side)
  require spot.scale > 0, lies_on(spot, side)
  claim not is_in_chuck(moved(spot, z, r), work)
  claim every at in 1..work.profile.size {
    not is_in_part(moved(spot, z, r), Edge { left: work.profile[at - 1], right: work.profile[at] })
  }

  // In the spot's column, the rounded radius is under the tool and over the part.

  spec placed = moved(spot, z, r)
  spec own = min(spot.z.floor_div(spot.scale), side.right.z - 1)
  spec column = own + z
  prove column * spot.scale <= placed.z <= (column + 1) * spot.scale
  spec level = work.keep_out(column)
  if level > 0 {
    above_between(side, own, level - r, spot)
    prove placed.r >= level * spot.scale
  }

  prove every at in 1..work.profile.size {
    not is_in_part(placed, Edge { left: work.profile[at - 1], right: work.profile[at] })
  } by {
    spec piece = Edge { left: work.profile[at - 1], right: work.profile[at] }
    if is_in_part(placed, piece) {
      prove stays_below(piece, column, level)
      below_between(piece, column, level, placed)
    }
  }
}

// A straight line's gap inside a column is a blend of its gaps at the column's two sides.
proof fn blend(edge: Edge, column: Int, level: Int, spot: Spot) {
  claim line_at(edge, spot) - level * spot.scale * (edge.right.z - edge.left.z)
    == gap_above(edge, column, level) * ((column + 1) * spot.scale - spot.z)
      + gap_above(edge, column + 1, level) * (spot.z - column * spot.scale)
}

proof fn above_between(side: Edge, column: Int, level: Int, spot: Spot) {
  require lies_on(spot, side), stays_above(side, column, level)
  require side.left.z <= column < side.right.z
  require column * spot.scale <= spot.z <= (column + 1) * spot.scale
  claim spot.r >= level * spot.scale

  blend(side, column, level, spot)
}

proof fn below_between(piece: Edge, column: Int, level: Int, spot: Spot) {
  require stays_below(piece, column, level), piece.left.z <= column < piece.right.z
  require column * spot.scale <= spot.z <= (column + 1) * spot.scale
  claim line_at(piece, spot) <= level * spot.scale * (piece.right.z - piece.left.z)

  blend(piece, column, level, spot)
}
