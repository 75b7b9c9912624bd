// The first three rules in a machinist's terms: no point of a tool is ever inside the part or the
// chuck, nor of a roughing tool inside the roughed shape, and nothing else stops it. The other
// claims speak of columns, through helpers that the code shares. These use only the outlines that
// the user gave and the roughed shape's definition, and cover the points between whole microns too.
import ./geometry { Edge, Point, Polygon, gap_above, max_microns, stays_above, stays_over }
import ./overlap
import ./tools { Tool, is_safe, side_is_safe, spares_roughed }
import ./workpiece { Workpiece, roughed_radius }

part proofs/safety

// The point (z / scale, r / scale), in microns.
pub spec data Spot { z: Int, r: Int, scale: Int }

// The r of the edge's line at the spot's z, times the edge's width and the spot's scale.
spec fn line_at(edge: Edge, spot: Spot) -> Int {
  edge.left.r * (edge.right.z * spot.scale - spot.z)
    + edge.right.r * (spot.z - edge.left.z * spot.scale)
}

pub spec fn lies_on(spot: Spot, side: Edge) -> Bool {
  lies_on_slanted(spot, side) or lies_on_upright(spot, side)
}

spec fn lies_on_upright(spot: Spot, side: Edge) -> Bool {
  side.left.z == side.right.z
    and spot.z == side.left.z * spot.scale
    and min(side.left.r, side.right.r) * spot.scale
      <= spot.r
      <= max(side.left.r, side.right.r) * spot.scale
}

// A level side counts as slanted.
spec fn lies_on_slanted(spot: Spot, side: Edge) -> Bool {
  side.left.z < side.right.z
    and side.left.z * spot.scale <= spot.z <= side.right.z * spot.scale
    and spot.r * (side.right.z - side.left.z) == line_at(side, spot)
}

// The part spins, so a spot that has gone past the axis under this piece of profile has entered it.
spec fn is_in_part(spot: Spot, piece: Edge) -> Bool {
  piece.left.z * spot.scale < spot.z < piece.right.z * spot.scale
    and line_at(piece, spot) > 0
    and spot.r * (piece.right.z - piece.left.z) < line_at(piece, spot)
}

spec fn is_in_chuck(spot: Spot, work: Workpiece) -> Bool {
  back = -work.chuck.jaw_length * spot.scale
  (back < spot.z < 0 and spot.r < work.chuck.jaw_radius * spot.scale)
    or (spot.z < back and spot.r < work.chuck.body_radius * spot.scale)
}

// The spot is inside one of the roughed shape's columns.
spec fn is_in_roughed(spot: Spot, work: Workpiece) -> Bool {
  any column in 0..work.stock.length { is_in_stair(spot, column, roughed_radius(work, column)) }
}

spec fn is_in_stair(spot: Spot, column: Int, radius: Int) -> Bool {
  column * spot.scale < spot.z < (column + 1) * spot.scale
    and radius > 0
    and spot.r < radius * spot.scale
}

// An upright side can be just where two pieces of profile meet, or the part and the chuck, or the
// jaws and the body, or two stairs. It's inside if it has metal on both hands, and otherwise only
// touches a face. The roughed shape only counts as metal for a roughing tool.
spec fn is_buried(spot: Spot, work: Workpiece, tool: Tool) -> Bool {
  has_metal_beside(spot, work, tool, -1) and has_metal_beside(spot, work, tool, 1)
}

// `way` is -1 to look toward smaller z, and 1 to look toward greater.
spec fn has_metal_beside(spot: Spot, work: Workpiece, tool: Tool, way: Int) -> Bool {
  is_in_chuck(nudged(spot, way), work)
    or (tool.use == :roughing and is_in_roughed(nudged(spot, way), work))
    or any at in 1..work.profile.size {
      is_beside_piece(spot, Edge { left: work.profile[at - 1], right: work.profile[at] }, way)
    }
}

spec fn is_beside_piece(spot: Spot, piece: Edge, way: Int) -> Bool {
  2 * piece.left.z * spot.scale < nudged(spot, way).z < 2 * piece.right.z * spot.scale
    and line_at(piece, spot) > 0
    and spot.r * (piece.right.z - piece.left.z) < line_at(piece, spot)
}

// The spot, moved along the bar by too little to reach another whole micron.
spec fn nudged(spot: Spot, way: Int) -> Spot {
  Spot { z: 2 * spot.z + way, r: 2 * spot.r, scale: 2 * spot.scale }
}

// Where a spot on a tool is, once the tool's origin is at (z, r).
spec fn moved(spot: Spot, z: Int, r: Int) -> Spot {
  Spot { z: spot.z + z * spot.scale, r: spot.r + r * spot.scale, scale: spot.scale }
}

// The tool's origin is at (z, r), which is anywhere from its deepest position outward.
pub proof fn never_enters(work: Workpiece, tool: Tool, z: Int, r: Int, side: Edge, spot: Spot) {
  require tool.positions(work).start <= z < tool.positions(work).end
  require r >= tool.deepest_path(work)[z - tool.positions(work).start]
  require tool.cutter.sides.has(side) or tool.holder.sides.has(side)
  require spot.scale > 0, lies_on(spot, side)
  claim not is_in_chuck(moved(spot, z, r), work)
  claim every at in 1..work.profile.size {
    not is_in_part(moved(spot, z, r), Edge { left: work.profile[at - 1], right: work.profile[at] })
  }

  claim if tool.use == :roughing { not is_in_roughed(moved(spot, z, r), work) }
  claim not is_buried(moved(spot, z, r), work, tool)

  spec at = z - tool.positions(work).start
  tools.safe_higher(work, tool, z, tool.deepest_path(work)[at], r)
  spec outline = if tool.cutter.sides.has(side) { tool.cutter } else { tool.holder }
  safe_is_outside(work, tool, z, r, outline, side, spot)
  inside_is_buried(work, tool, moved(spot, z, r))
}

// With the tool's origin at (z, r), some point on this side is inside the part or the chuck.
spec fn side_enters(work: Workpiece, side: Edge, z: Int, r: Int) -> Bool {
  any spot: Spot {
    spot.scale > 0 and lies_on_slanted(spot, side) and is_inside(moved(spot, z, r), work)
  }
}

// The same, for the roughed shape.
spec fn side_enters_roughed(work: Workpiece, side: Edge, z: Int, r: Int) -> Bool {
  any spot: Spot {
    spot.scale > 0 and lies_on_slanted(spot, side) and is_in_roughed(moved(spot, z, r), work)
  }
}

spec fn is_inside(spot: Spot, work: Workpiece) -> Bool {
  is_in_chuck(spot, work) or any at in 1..work.profile.size {
    is_in_part(spot, Edge { left: work.profile[at - 1], right: work.profile[at] })
  }
}

// The tool's origin is at (z, r), which is its deepest position there.
pub proof fn never_stops_short(work: Workpiece, tool: Tool, z: Int, r: Int) {
  require tool.positions(work).start <= z < tool.positions(work).end
  require r == tool.deepest_path(work)[z - tool.positions(work).start]
  claim (any side in tool.cutter.sides + tool.holder.sides { side_enters(work, side, z, r - 1) })
    or (tool.use == :roughing and any side in tool.cutter.sides + tool.holder.sides {
      side_enters_roughed(work, side, z, r - 1)
    })
    or every side in tool.cutter.sides { side.left.r + r <= 0 and side.right.r + r <= 0 }

  prove every side in tool.cutter.sides + tool.holder.sides {
    side_is_safe(work, side, z, r - 1) or side_enters(work, side, z, r - 1)
  } by {
    unsafe_enters(work, side, z, r - 1)
  }

  prove every side in tool.cutter.sides + tool.holder.sides {
    spares_roughed(work, side, z, r - 1) or side_enters_roughed(work, side, z, r - 1)
  } by {
    unsparing_enters(work, side, z, r - 1)
  }
}
