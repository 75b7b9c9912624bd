// Slides one tool in from the side at every micron along the bar, and finds what it cuts.
import json { Json }
import ./geometry {
  Coordinate, Edge, Polygon, Span, all_stay_above, max_microns, span_of, stays_above, stays_over,
}
import ./slide { Ground }
import ./workpiece { Workpiece, roughed_radius }

part proofs/tools

// What a tool is for. These are also the stages of a sequence, in their order.
pub type Use = roughing | finishing | grooving

pub Use is Json

// Both outlines are drawn around one origin, and a position says where that origin is. Only the
// cutter removes metal.
pub data Tool { name: Text, cutter: Polygon, holder: Polygon, use: Use? = none }

pub fn Tool.stage(self) -> Use { @use else :finishing }

// With its origin at (z, r), no point of the cutter or the holder is inside the part or the chuck,
// or inside the roughed shape if it's a roughing tool.
pub spec fn is_safe(work: Workpiece, tool: Tool, z: Int, r: Int) -> Bool {
  every side in tool.cutter.sides + tool.holder.sides {
    side_is_safe(work, side, z, r) and if tool.use == :roughing { spares_roughed(work, side, z, r) }
  }
}

pub spec fn spares_roughed(work: Workpiece, side: Edge, z: Int, r: Int) -> Bool {
  every column in 0..work.stock.length {
    level = roughed_radius(work, column)
    level == 0 or stays_above(side, column - z, level - r)
  }
}

pub spec fn side_is_safe(work: Workpiece, side: Edge, z: Int, r: Int) -> Bool {
  (every column: Int {
    if column < 0 { stays_above(side, column - z, work.radius_at(column) - r) }
  })
    and every piece in work.pieces() {
      every column in piece.left.z..piece.right.z { stays_over(side, z, r, piece, column) }
    }
}

// Each z from where the cutter meets one end of the stock until it has passed the other.
pub fn Tool.positions(self, work: Workpiece) -> Span {
  claim -max_microns <= result.start and result.end <= 2 * max_microns

  // From any other z, the cutter would miss the stock.
  claim every edge in @cutter.sides {
    result.start + edge.right.z <= 0 and result.end + edge.left.z >= work.stock.length
  }

  cutter = span_of(@cutter.sides)
  Span { start: -cutter.end, end: work.stock.length - cutter.start }
}

// Where nothing stops a tool, it goes in until its whole cutter has passed the axis.
pub fn Tool.full_plunge(self) -> Coordinate {
  claim every edge in @cutter.sides { edge.left.r + result <= 0 and edge.right.r + result <= 0 }

  var top = @cutter.sides[0].left.r
  for edge in @cutter.sides { top = max(top, max(edge.left.r, edge.right.r)) }
  -top
}

// Ground for a column with nothing in the way. It's too low for any tool to touch.
pub const air = -2 * max_microns

// The r of the tool's deepest safe position, for each of its positions along the bar.
pub fn Tool.deepest_path(self, work: Workpiece) -> List<Int> {
  claim result.size == @positions(work).size()
  claim every r in result { r >= @full_plunge() }
  claim every at in 0..result.size { is_safe(work, self, @positions(work).start + at, result[at]) }
  claim every at in 0..result.size {
    result[at] == @full_plunge()
      or not is_safe(work, self, @positions(work).start + at, result[at] - 1)
  }

  positions = @positions(work)
  outline = @cutter.sides + @holder.sides
  span = span_of(outline)
  start = positions.start + span.start

  // A tool rests on the profile itself, since on a steep wall the rounded radii are far above it.
  // Only a roughing tool has a staircase to clear as well.
  stairs = if @stage() == :roughing { work.roughed() } else { List<Int>() }
  levels = List.filled_by(positions.size() + span.size(), at => {
    column = start + at
    if column < 0 {
      Int(work.radius_at(column))
    } else if column < stairs.size and stairs[column] > 0 {
      stairs[column]
    } else {
      air
    }
  })

  ground = Ground { start, levels, slopes: work.pieces() }
  path = slide.resting_heights(outline, ground, positions.start, positions.size(), @full_plunge())
  prove every at in 0..path.size {
    path[at] == @full_plunge() or not is_safe(work, self, positions.start + at, path[at] - 1)
  } by {
    if path[at] != @full_plunge() and is_safe(work, self, positions.start + at, path[at] - 1) {
      safe_clears(work, self, ground, positions.start + at, path[at] - 1)
    }
  }

  path
}

// At no position on this path is the cutter below `level` in this column.
pub spec fn spares(work: Workpiece, tool: Tool, path: [Int], column: Int, level: Int) -> Bool {
  every at in 0..path.size {
    all_stay_above(tool.cutter.sides, column - (tool.positions(work).start + at), level - path[at])
  }
}

// The radius that's left in each column of fresh stock, once the cutter has gone in to `path` at
// each of its positions. A column is finished once the cutter is down to the part's highest in it.
pub fn Tool.surface_after(self, work: Workpiece, path: [Int]) -> List<Int> {
  require path.size == @positions(work).size()
  claim result.size == work.stock.length
  claim holds_part(work, result)
  claim every column in 0..result.size {
    result[column] == work.radii[column] or spares(work, self, path, column, result[column])
  }

  claim every column in 0..result.size {
    result[column] == work.stock.radius or not spares(work, self, path, column, result[column] + 1)
  }

  // The lowest that the cutter gets in a column is the sliding problem turned upside down: the
  // cutter's mirror image rests on the negated path.
  mirrored = @cutter.sides.map(edge => edge.mirrored())
  negated = Ground { start: 0, levels: path.map(r => -r) }
  first = 1 - @positions(work).start
  heights = slide.resting_heights(mirrored, negated, first, work.stock.length, -work.stock.radius)
  prove every column in 0..heights.size {
    spares(work, self, path, column, -heights[column])
      and (heights[column] == -work.stock.radius
        or not spares(work, self, path, column, 1 - heights[column]))
  } by {
    upside_down(work, self, path, mirrored, negated, column, -heights[column])
    upside_down(work, self, path, mirrored, negated, column, 1 - heights[column])
  }

  prove every column in 0..heights.size {
    if -heights[column] < work.radii[column] {
      not spares(work, self, path, column, work.radii[column] + 1)
    }
  } by {
    spares_lower(work, self, path, column, work.radii[column] + 1, 1 - heights[column])
  }

  List.filled_by(heights.size, column => max(-heights[column], work.radii[column]))
}

// What one tool can do by itself, on fresh stock.
pub data Reach { tool: Tool, path: List<Int>, surface: List<Int> }

// The surface is nowhere inside the finished part, or outside the stock.
pub spec fn holds_part(work: Workpiece, surface: [Int]) -> Bool {
  surface.size == work.radii.size and every column in 0..surface.size {
    work.radii[column] <= surface[column] <= work.stock.radius
  }
}

// The surface is nowhere inside the roughed shape.
pub spec fn holds_allowance(work: Workpiece, surface: [Int]) -> Bool {
  every column, left in surface { left >= roughed_radius(work, column) }
}

// The path has an r for each of the tool's positions, and goes no deeper than a full plunge could.
pub spec fn fits_path(work: Workpiece, reach: Reach) -> Bool {
  reach.path.size == reach.tool.positions(work).size()
    and every r in reach.path { r >= reach.tool.full_plunge() }
}

pub fn Tool.reach(self, work: Workpiece) -> Reach {
  claim result.tool == self and result.path == @deepest_path(work)
  claim result.surface == @surface_after(work, result.path)
  claim holds_part(work, result.surface) and fits_path(work, result)
  claim if @use == :roughing { holds_allowance(work, result.surface) }

  // The way in is safe too, and not only where the tool stops.
  claim result.path.size == @positions(work).size()
  claim every at in 0..result.path.size {
    every r: Int {
      if r >= result.path[at] { is_safe(work, self, @positions(work).start + at, r) }
    }
  }

  path = @deepest_path(work)
  surface = @surface_after(work, path)
  prove every at in 0..path.size {
    every r: Int {
      if r >= path[at] { is_safe(work, self, @positions(work).start + at, r) }
    }
  } by {
    safe_higher(work, self, @positions(work).start + at, path[at], r)
  }

  prove every column, left in surface {
    if @use == :roughing { left >= roughed_radius(work, column) }
  } by {
    safe_leaves_allowance(work, self, path, column, left)
  }

  Reach { tool: self, path, surface }
}
