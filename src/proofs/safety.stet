part of safety

proof fn safe_is_outside(
  work: Workpiece,
  tool: Tool,
  z: Int,
  r: Int,
  outline: Polygon,
  side: Edge,
  spot: Spot,
) {
  require is_safe(work, tool, z, r), -2 * max_microns <= z <= 2 * max_microns
  require outline == tool.cutter or outline == tool.holder, outline.sides.has(side)
  require spot.scale > 0, lies_on(spot, side)
  claim not is_buried(moved(spot, z, r), work, tool)

  if lies_on_slanted(spot, side) {
    slanted_is_outside(work, tool, z, r, side, spot)  // This is the usual case.
  } else {
    // The end of a slanted side is straight below, and what's above that is outside too.
    spec foot = if side.left.r < side.right.r { side.left } else { side.right }
    slanted_side_below(outline, foot)
    prove every other in outline.sides {
      if ends_below(other, foot) { not is_buried(moved(spot, z, r), work, tool) }
    } by {
      spec corner = if other.left.z == foot.z { other.left } else { other.right }
      spec lower = Spot { z: spot.z, r: corner.r * spot.scale, scale: spot.scale }
      mul_monotonic(corner.r, foot.r, spot.scale)
      slanted_is_outside(work, tool, z, r, other, lower)
      buried_lower(work, tool, moved(spot, z, r), moved(lower, z, r))
    }
  }
}

proof fn inside_is_buried(work: Workpiece, tool: Tool, spot: Spot) {
  require spot.scale > 0
  claim if is_inside(spot, work) { is_buried(spot, work, tool) }
  claim if tool.use == :roughing and is_in_roughed(spot, work) { is_buried(spot, work, tool) }
}

proof fn buried_lower(work: Workpiece, tool: Tool, spot: Spot, lower: Spot) {
  require lower.z == spot.z, lower.scale == spot.scale, lower.r <= spot.r, spot.scale > 0
  claim if is_buried(spot, work, tool) { is_buried(lower, work, tool) }

  prove every piece: Edge {
    if is_beside_piece(spot, piece, 1) { is_beside_piece(lower, piece, 1) }
  }

  prove every piece: Edge {
    if is_beside_piece(spot, piece, -1) { is_beside_piece(lower, piece, -1) }
  }
}

// The side goes on from the spot on at least one hand, and is above the metal there.
proof fn slanted_is_outside(work: Workpiece, tool: Tool, z: Int, r: Int, side: Edge, spot: Spot) {
  require side_is_safe(work, side, z, r), -2 * max_microns <= z <= 2 * max_microns
  require if tool.use == :roughing { spares_roughed(work, side, z, r) }
  require spot.scale > 0, lies_on_slanted(spot, side)
  claim not is_buried(moved(spot, z, r), work, tool)

  spec placed = moved(spot, z, r)
  spec way = if spot.z < side.right.z * spot.scale { 1 } else { -1 }
  spec own = min(spot.z.floor_div(spot.scale), side.right.z - 1)
  spec column = own + z
  prove column * spot.scale <= placed.z <= (column + 1) * spot.scale
  prove 2 * column * spot.scale < nudged(placed, way).z < 2 * (column + 1) * spot.scale
  if column < 0 {
    spec level = work.radius_at(column)
    above_between(side, own, level - r, spot)
  }

  if tool.use == :roughing {
    prove every other in 0..work.stock.length {
      not is_in_stair(nudged(placed, way), other, roughed_radius(work, other))
    } by {
      if is_in_stair(nudged(placed, way), other, roughed_radius(work, other)) {
        prove other == column
        above_between(side, own, roughed_radius(work, column) - r, spot)
      }
    }
  }

  prove every at in 1..work.profile.size {
    not is_beside_piece(placed, Edge { left: work.profile[at - 1], right: work.profile[at] }, way)
  } by {
    spec piece = Edge { left: work.profile[at - 1], right: work.profile[at] }
    if is_beside_piece(placed, piece, way) {
      prove work.pieces().has(piece)
      prove piece.left.z <= column < piece.right.z
      over_between(side, z, r, piece, column, spot)
    }
  }
}

// The side isn't upright, and has an end at the point or straight below it.
spec fn ends_below(side: Edge, point: Point) -> Bool {
  side.left.z < side.right.z
    and ((side.left.z == point.z and side.left.r <= point.r)
      or (side.right.z == point.z and side.right.r <= point.r))
}

// One side arrives at a corner and another leaves it. Unless one is slanted or leads to a lower
// corner, both rise straight from it, and the outline doubles back.
proof fn slanted_side_below(outline: Polygon, foot: Point) {
  require outline.corners.has(foot)
  claim any side in outline.sides { ends_below(side, foot) }
  decreases foot.r + max_microns

  spec corners = outline.corners
  spec leaving = leaves(corners, foot, true)
  spec arriving = leaves(corners, foot, false)
  spec next = corners[(leaving + 1) % corners.size]
  spec previous = corners[arriving]
  if next.z != foot.z or previous.z != foot.z {
    // One of those two sides is slanted.
    prove ends_below(outline.sides[leaving], foot) or ends_below(outline.sides[arriving], foot)
  } else if next.r < foot.r {
    slanted_side_below(outline, next)
  } else if previous.r < foot.r {
    slanted_side_below(outline, previous)
  } else {
    spec nearer = if next.r < previous.r { next } else { previous }
    prove overlap.share(
      outline.sides[max(leaving, arriving)],
      outline.sides[min(leaving, arriving)],
      foot,
      nearer,
    )
    prove overlap.is_on_shared_stretch(outline.sides, foot)
  }
}

// The place of a side that goes from `point` to another corner, or else the other way.
spec fn leaves(corners: [Point], point: Point, is_leaving: Bool) -> Int {
  require corners.has(point), any corner in corners { corner != point }
  claim 0 <= result < corners.size
  claim (corners[result] == point) == is_leaving
  claim (corners[(result + 1) % corners.size] == point) != is_leaving

  start = corners.find_where(corner => (corner == point) == is_leaving) else 0
  skipped = corners[start..].find_where(corner => (corner == point) != is_leaving)
  if skipped is some(count) { start + count - 1 } else { corners.size - 1 }
}

// A straight line's gap inside a column is a blend of its gaps at the column's two sides.
proof fn blend(edge: Edge, column: Int, level: Int, spot: Spot) {
  claim line_at(edge, spot) - level * spot.scale * (edge.right.z - edge.left.z)
    == gap_above(edge, column, level) * ((column + 1) * spot.scale - spot.z)
      + gap_above(edge, column + 1, level) * (spot.z - column * spot.scale)
}

proof fn above_between(side: Edge, column: Int, level: Int, spot: Spot) {
  require lies_on_slanted(spot, side), stays_above(side, column, level)
  require side.left.z <= column < side.right.z
  require column * spot.scale <= spot.z <= (column + 1) * spot.scale
  claim spot.r >= level * spot.scale

  blend(side, column, level, spot)
}

proof fn over_between(side: Edge, z: Int, r: Int, piece: Edge, column: Int, spot: Spot) {
  require lies_on_slanted(spot, side), stays_over(side, z, r, piece, column)
  require side.left.z <= column - z < side.right.z, piece.left.z <= column < piece.right.z
  require (column - z) * spot.scale <= spot.z <= (column - z + 1) * spot.scale
  claim moved(spot, z, r).r * piece.width() >= line_at(piece, moved(spot, z, r))

  blend_both(side, z, r, piece, column, spot)

  // Neither term of the blend is negative.
  mul_nonnegative(room(side, z, r, piece, column), (column - z + 1) * spot.scale - spot.z)
  mul_nonnegative(room(side, z, r, piece, column + 1), spot.z - (column - z) * spot.scale)
}

// How far the moved side's line is above the piece's, times both of their widths.
spec fn room(side: Edge, z: Int, r: Int, piece: Edge, along: Int) -> Int {
  gap_above(side, along - z, -r) * piece.width() - gap_above(piece, along, 0) * side.width()
}

// That's a blend too.
proof fn blend_both(side: Edge, z: Int, r: Int, piece: Edge, column: Int, spot: Spot) {
  require lies_on_slanted(spot, side)
  claim (moved(spot, z, r).r * piece.width() - line_at(piece, moved(spot, z, r))) * side.width()
    == room(side, z, r, piece, column) * ((column - z + 1) * spot.scale - spot.z)
      + room(side, z, r, piece, column + 1) * (spot.z - (column - z) * spot.scale)
}

// The rest is the converse. Where a side is too low at one end of a column, there's a spot inside
// the column that's near enough to that end to be too low as well.

spec fn weight(gap: Int, other: Int) -> Int {
  if gap < 0 { max(other, 0) + 1 } else { 1 }
}

proof fn weights_tip(left: Int, right: Int) {
  require left < 0 or right < 0
  claim left * weight(left, right) + right * weight(right, left) < 0
}

// The spot on the side that's a mean of the column's two ends, with these weights.
spec fn mean(side: Edge, column: Int, left: Int, right: Int) -> Spot {
  Spot {
    z: (column * left + (column + 1) * right) * side.width(),
    r: gap_above(side, column, 0) * left + gap_above(side, column + 1, 0) * right,
    scale: (left + right) * side.width(),
  }
}

proof fn mean_is_inside(side: Edge, column: Int, left: Int, right: Int) {
  require side.left.z <= column < side.right.z, left > 0, right > 0

  spec spot = mean(side, column, left, right)
  claim spot.scale > 0 and lies_on_slanted(spot, side)
  claim (column + 1) * spot.scale - spot.z == left * side.width()
  claim spot.z - column * spot.scale == right * side.width()
  claim column * spot.scale < spot.z < (column + 1) * spot.scale
}

proof fn dips_into_chuck(work: Workpiece, side: Edge, z: Int, r: Int, column: Int) {
  require -8 * max_microns <= column < 0
  require not stays_above(side, column - z, work.radius_at(column) - r)
  claim side_enters(work, side, z, r)

  spec level = work.radius_at(column)
  spec a = gap_above(side, column - z, level - r)
  spec b = gap_above(side, column - z + 1, level - r)
  spec spot = mean(side, column - z, weight(a, b), weight(b, a))
  spec placed = moved(spot, z, r)
  weights_tip(a, b)
  mean_is_inside(side, column - z, weight(a, b), weight(b, a))
  prove placed.r - level * spot.scale == a * weight(a, b) + b * weight(b, a)
  prove column * spot.scale < placed.z < (column + 1) * spot.scale
  prove is_in_chuck(placed, work)
}

proof fn dips_into_piece(
  side: Edge,
  z: Int,
  r: Int,
  piece: Edge,
  column: Int,
  left: Int,
  right: Int,
) {
  require side.left.z <= column - z < side.right.z, piece.left.z <= column < piece.right.z
  require piece.left.r >= 0, piece.right.r >= 0, piece.left.r > 0 or piece.right.r > 0
  require left > 0, right > 0
  require room(side, z, r, piece, column) * left + room(side, z, r, piece, column + 1) * right < 0
  claim is_in_part(moved(mean(side, column - z, left, right), z, r), piece)

  spec spot = mean(side, column - z, left, right)
  spec placed = moved(spot, z, r)
  mean_is_inside(side, column - z, left, right)
  prove (placed.r * piece.width() - line_at(piece, placed)) * side.width()
    == (room(side, z, r, piece, column) * left + room(side, z, r, piece, column + 1) * right)
      * side.width()
}

proof fn dips_into_part(work: Workpiece, side: Edge, z: Int, r: Int, piece: Edge, column: Int) {
  require work.pieces().has(piece), not stays_over(side, z, r, piece, column)
  claim side_enters(work, side, z, r)

  spec a = room(side, z, r, piece, column)
  spec b = room(side, z, r, piece, column + 1)
  mean_is_inside(side, column - z, weight(a, b), weight(b, a))
  dips_into_piece(side, z, r, piece, column, weight(a, b), weight(b, a))
  prove is_inside(moved(mean(side, column - z, weight(a, b), weight(b, a)), z, r), work)
}

proof fn unsafe_enters(work: Workpiece, side: Edge, z: Int, r: Int) {
  require -2 * max_microns <= z <= 2 * max_microns
  claim side_is_safe(work, side, z, r) or side_enters(work, side, z, r)

  if not side_enters(work, side, z, r) {
    prove every column: Int {
      if column < 0 { stays_above(side, column - z, work.radius_at(column) - r) }
    } by {
      if not stays_above(side, column - z, work.radius_at(column) - r) {
        dips_into_chuck(work, side, z, r, column)
      }
    }

    prove every piece in work.pieces() {
      every column in piece.left.z..piece.right.z { stays_over(side, z, r, piece, column) }
    } by {
      if not stays_over(side, z, r, piece, column) {
        dips_into_part(work, side, z, r, piece, column)
      }
    }
  }
}

proof fn dips_into_stair(work: Workpiece, side: Edge, z: Int, r: Int, column: Int) {
  require 0 <= column < work.stock.length, roughed_radius(work, column) > 0
  require not stays_above(side, column - z, roughed_radius(work, column) - r)
  claim side_enters_roughed(work, side, z, r)

  spec level = roughed_radius(work, column)
  spec a = gap_above(side, column - z, level - r)
  spec b = gap_above(side, column - z + 1, level - r)
  spec spot = mean(side, column - z, weight(a, b), weight(b, a))
  spec placed = moved(spot, z, r)
  weights_tip(a, b)
  mean_is_inside(side, column - z, weight(a, b), weight(b, a))
  prove placed.r - level * spot.scale == a * weight(a, b) + b * weight(b, a)
}

proof fn unsparing_enters(work: Workpiece, side: Edge, z: Int, r: Int) {
  claim spares_roughed(work, side, z, r) or side_enters_roughed(work, side, z, r)

  if not side_enters_roughed(work, side, z, r) {
    prove every column in 0..work.stock.length {
      roughed_radius(work, column) == 0
        or stays_above(side, column - z, roughed_radius(work, column) - r)
    } by {
      if roughed_radius(work, column) > 0
          and not stays_above(side, column - z, roughed_radius(work, column) - r) {
        dips_into_stair(work, side, z, r, column)
      }
    }
  }
}
